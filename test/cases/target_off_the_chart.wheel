spokes 24
cross 2
rim_diameter 540
flange_diameter 70
flange_offset 38 20
rim_radial 220
rim_lateral 140
rim_torsion 60
tension_limit 1400
wobble_limit 0.5
rider 57
luggage 0
gauge 20 692 22 840 24 1048 26 1320 28 1700
gauge_step 0.5
readings 21.0 slack 21.0 slack 21.0 slack 21.0 slack 21.0 slack 21.0 slack
readings 21.0 slack 21.0 slack 21.0 slack 21.0 slack 21.0 slack 21.0 slack
