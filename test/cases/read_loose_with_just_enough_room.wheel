spokes 36
cross 3
rim_diameter 600
flange_diameter 92
flange_offset 30 26
rim_radial 150
rim_lateral 120
rim_torsion 50
tension_limit 1200
wobble_limit 0.5
rider 85
luggage 45
gauge 10 292 12 340 14 400 16 472 18 572
gauge 20 692 22 840 24 1048 26 1320 28 1700
gauge_step 0.5
readings 17.0 15.5 17.0 16.0 17.0 15.5 17.5 15.0 17.0 15.5 17.0 16.0
readings 17.0 15.5 17.5 15.5 17.0 15.0 17.0 16.0 17.0 15.5 17.0 15.5
readings 17.5 15.5 17.0 15.5 17.0 16.0 17.0 15.5 17.0 15.0 17.0 15.5
