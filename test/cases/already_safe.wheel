spokes 36
cross 3
rim_diameter 600
flange_diameter 92
flange_offset 30 26
rim_radial 150
rim_lateral 120
rim_torsion 50
tension_limit 1400
wobble_limit 0.5
rider 85
luggage 15
tensions 1040 860 920 880 900 1060 1270 380 820 1240 1000 780 1070 820 1060 790 1030 930 840 1160 1180 300 1100 1090 910 990 870 860 920 790 1320 700 910 900 950 840
wobble 0 0 0.1 0.2 0.4 0.5 0.6 0.5 0.4 0.2 0 -0.2 -0.3 -0.4 -0.3 -0.2 0 0.3 0.6 0.9 1.2 1.3 1.2 0.9 0.7 0.4 0.3 0.3 0.3 0.4 0.4 0.4 0.3 0.2 0.1 0
