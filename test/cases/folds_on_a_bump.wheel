spokes 24
cross 2
rim_diameter 540
flange_diameter 70
flange_offset 32 24
rim_radial 220
rim_lateral 140
rim_torsion 60
tension_limit 1400
wobble_limit 0.5
rider 70
luggage 60
tensions 1080 810 1060 830 1100 800 1070 820 1090 810 1050 830 1080 800 1100 820 1070 810 1060 830 1090 800 1080 820
bump 10
