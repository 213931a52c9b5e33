# Tightening spoke 5 first would take it to about 1769 N.
spokes 36
cross 1 2
first_spoke right
rim_diameter 390
flange_diameter 67
flange_offset 35 28
spoke_diameter 2.3
rim_radial 101
rim_lateral 108
rim_torsion 77
tension_limit 1400
wobble_limit 0.3
rider 79
luggage 20
tensions 1212 945 1160 918 1112 917 1170 931 1159 959 1113 916 1233 893 1117 947 1213 925 1131 885 1247 964 1132 870 1104 1006 1180 902 1132 944 1090 966 1088 903 1289 927
wobble 0.41 0.18 -0.07 -0.31 -0.52 -0.66 -0.72 -0.7 -0.59 -0.41 -0.18 0.07 0.31 0.52 0.66 0.72 0.7 0.59 0.41 0.18 -0.07 -0.31 -0.52 -0.66 -0.72 -0.7 -0.59 -0.41 -0.18 0.07 0.31 0.52 0.66 0.72 0.7 0.59
hop 0.08 0.06 0.04 0.01 -0.01 -0.04 -0.06 -0.09 -0.11 -0.12 -0.14 -0.15 -0.15 -0.15 -0.14 -0.14 -0.12 -0.1 -0.08 -0.06 -0.04 -0.01 0.01 0.04 0.06 0.09 0.11 0.12 0.14 0.15 0.15 0.15 0.14 0.14 0.12 0.1
