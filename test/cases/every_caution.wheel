spokes 36
cross 3
rim_diameter 600
flange_diameter 92
flange_offset 30 26
rim_radial 150
rim_lateral 120
rim_torsion 50
tension_limit 1300
wobble_limit 1
rider 85
luggage 15
tensions 1060 900 1030 930 1050 910 1080 890 1040 920 1050 940
tensions 1020 900 0 910 1040 890 1060 930 1030 910 1050 1280
tensions 1070 920 1040 900 1030 930 1060 910 1050 890 1040 920
