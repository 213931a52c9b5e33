spokes 24
cross 2
rim_diameter 540
flange_diameter 70
flange_offset 32 24
rim_radial 220
rim_lateral 140
rim_torsion 60
tension_limit 1400
wobble_limit 1
rider 45
luggage 5
wobble 0 0 0 0 0 0 0 0 0 0 0 0 0 0 0 0 0 0 0 0 0 0 0 0
gauge 20 692 22 840 24 1048 26 1320 28 1700
gauge_step 0.5
readings 24.0 21.5 24.0 21.5 24.0 21.5 24.0 slack 24.0 21.5 24.0 21.5
readings 24.0 21.5 24.0 21.5 24.0 21.5 24.0 21.5 24.0 21.5 24.0 21.5
