# Two nipples would mend this wheel, but neither order of them is safe.
spokes 20
cross 1 1
first_spoke left
rim_diameter 390
flange_diameter 55
flange_offset 32 24
spoke_diameter 2.3
rim_radial 168
rim_lateral 144
rim_torsion 52
tension_limit 1400
wobble_limit 1
rider 61
luggage 9
tensions 877 1124 840 1281 962 1167 831 1411 940 1499 905 1150 945 1107 882 1138 839 1155 869 1280
wobble 0.15 0.25 0.14 -0.09 -0.24 -0.2 0.01 0.21 0.24 0.07 -0.15 -0.25 -0.14 0.09 0.24 0.2 -0.01 -0.21 -0.24 -0.07
hop 0.11 0.13 0.15 0.15 0.13 0.11 0.07 0.02 -0.02 -0.07 -0.11 -0.13 -0.15 -0.15 -0.13 -0.11 -0.07 -0.02 0.02 0.07
