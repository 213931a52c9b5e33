spokes 36
cross 3 1
first_spoke left
rim_diameter 615
flange_diameter 69
flange_offset 29 26
spoke_diameter 1.8
rim_radial 108
rim_lateral 84
rim_torsion 70
tension_limit 1600
wobble_limit 1
rider 95
luggage 9
tensions 1099 1235 1029 519 1132 1086 1016 1131 973 1086 1107 1167 290 1119 1081 1171 1107 1256 1130 1241 939 1109 1078 1122 1126 1166 1096 1092 997 1151 1017 1141 1005 630 1030 1235
wobble 0.09 0.1 0.1 0.08 0.06 0.02 -0.01 -0.04 -0.07 -0.09 -0.1 -0.1 -0.08 -0.06 -0.02 0.01 0.04 0.07 0.09 0.1 0.1 0.08 0.06 0.02 -0.01 -0.04 -0.07 -0.09 -0.1 -0.1 -0.08 -0.06 -0.02 0.01 0.04 0.07
hop 0.14 0.15 0.15 0.15 0.14 0.13 0.12 0.1 0.08 0.06 0.04 0.01 -0.02 -0.04 -0.07 -0.09 -0.11 -0.12 -0.14 -0.15 -0.15 -0.15 -0.14 -0.13 -0.12 -0.1 -0.08 -0.06 -0.04 -0.01 0.02 0.04 0.07 0.09 0.11 0.12
