spokes 24
cross 1 2
first_spoke left
rim_diameter 390
flange_diameter 75
flange_offset 38 19
spoke_diameter 2.3
rim_radial 295
rim_lateral 120
rim_torsion 78
tension_limit 1200
wobble_limit 0.5
rider 83
luggage 9
tensions 575 1173 557 1155 538 1118 697 1145 517 1079 538 1175 555 1051 568 1105 568 1131 546 1169 606 1110 584 1024
wobble 0.12 -0.07 -0.25 -0.36 -0.37 -0.29 -0.12 0.07 0.25 0.36 0.37 0.29 0.12 -0.07 -0.25 -0.36 -0.37 -0.29 -0.12 0.07 0.25 0.36 0.37 0.29
hop 0.05 0.01 -0.03 -0.07 -0.1 -0.12 -0.14 -0.15 -0.15 -0.14 -0.11 -0.08 -0.05 -0.01 0.03 0.07 0.1 0.12 0.14 0.15 0.15 0.14 0.11 0.08
