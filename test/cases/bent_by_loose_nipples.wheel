# A true wheel on which four nipples worked loose.
spokes 28
cross 3 3
first_spoke left
rim_diameter 600
flange_diameter 72
flange_offset 35 25
spoke_diameter 2.3
rim_radial 128
rim_lateral 101
rim_torsion 35
tension_limit 1600
wobble_limit 0.5
rider 66
luggage 1
tensions 929 784 502 1538 762 529 1039 1187 282 1178 928 616 916 1128 538 1007 742 1197 574 952 861 1034 774 870 850 1088 594 1161
wobble -1.39 -1.95 -2.23 -2.21 -1.86 -1.16 -0.16 0.86 1.58 1.75 1.46 0.93 0.42 0.04 -0.19 -0.3 -0.3 -0.22 -0.11 0.01 0.17 0.38 0.59 0.73 0.73 0.51 0.03 -0.66
hop 0.1 0.28 0.19 -0.02 0.09 0.25 0.14 0.13 0.18 0.02 -0.08 -0.06 -0.15 -0.13 -0.03 -0.04 -0.11 -0.12 -0.04 -0.04 -0.12 -0.12 -0.06 -0.01 -0.07 -0.09 -0.06 -0.04
