spokes 36
cross 3
rim_diameter 600
flange_diameter 92
flange_offset 30 26
rim_radial 150
rim_lateral 120
rim_torsion 50
tension_limit 1300
wobble_limit 0.5
rider 85
luggage 20
wobble 0.1 0 0 -0.1 -0.1 -0.1 -0.1 -0.1 0 0 0 0 0 0 0 0 0 0 0 0 0 0 -0.1 -0.1 -0.1 -0.1 0 0 0.1 0.2 0.3 0.4 0.4 0.4 0.3 0.2
gauge 10 292 12 340 14 400 16 472 18 572
gauge 20 692 22 840 24 1048 26 1320 28 1700
gauge_step 0.5
readings 23.0 22.0 23.5 22.0 23.5 21.5 24.0 22.0 23.0 22.0 23.5 22.5
readings 23.0 22.0 23.5 22.0 23.0 21.5 23.5 22.0 23.0 21.5 23.5 21.5
readings 23.5 21.5 23.5 22.0 23.0 22.5 22.5 21.5 25.0 21.0 22.5 23.0
