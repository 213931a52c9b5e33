# A wheel with even tensions, whose rim is bent.
spokes 36
cross 3
rim_diameter 600
flange_diameter 92
flange_offset 30 26
rim_radial 150
rim_lateral 120
rim_torsion 50

tension_limit 1400
wobble_limit 0.5

rider 85
luggage 15

tensions 1060 900 1030 930 1050 910 1080 890 1040 920 1050 940
tensions 1020 900 1070 910 1040 890 1060 930 1030 910 1050 900
tensions 1070 920 1040 900 1030 930 1060 910 1050 890 1040 920
wobble 0 1.7 3.2 4.3 4.9 4.9 4.3 3.2 1.7 0 -1.7 -3.2 -4.3 -4.9 -4.9 -4.3 -3.2 -1.7 0 1.7 3.2 4.3 4.9 4.9 4.3 3.2 1.7 0 -1.7 -3.2 -4.3 -4.9 -4.9 -4.3 -3.2 -1.7
