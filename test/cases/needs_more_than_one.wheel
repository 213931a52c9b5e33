spokes 24
cross 2
rim_diameter 540
flange_diameter 70
flange_offset 32 24
rim_radial 220
rim_lateral 140
rim_torsion 60
tension_limit 1400
wobble_limit 0.5
rider 70
luggage 5
tensions 1020 620 1220 850 556 848 1204 555 1035 727 938 777 844 933 1059 379 1099 927 889 758 1002 764 991 751
wobble -0.08 -0.32 -0.65 -0.96 -1.11 -1.02 -0.75 -0.44 -0.18 0 0.15 0.3 0.48 0.7 0.89 0.95 0.82 0.56 0.31 0.14 0.06 0.06 0.08 0.05
