spokes 20
cross 2 1
first_spoke right
rim_diameter 540
flange_diameter 90
flange_offset 29 28
spoke_diameter 2
rim_radial 245
rim_lateral 192
rim_torsion 67
tension_limit 1200
wobble_limit 0.3
rider 82
luggage 6
tensions 1073 1002 944 1023 1220 945 1083 927 928 1015 985 1037 1053 1008 1019 928 986 997 1083 946
wobble 0.49 0.61 0.49 0.18 -0.19 -0.49 -0.61 -0.49 -0.18 0.19 0.49 0.61 0.49 0.18 -0.19 -0.49 -0.61 -0.49 -0.18 0.19
hop 0.12 0.14 0.15 0.14 0.12 0.09 0.05 -0 -0.05 -0.09 -0.12 -0.14 -0.15 -0.14 -0.12 -0.09 -0.05 0 0.05 0.09
