spokes 36
cross 3
rim_diameter 600
flange_diameter 92
flange_offset 30 26
rim_radial 150
rim_lateral 120
rim_torsion 50
tension_limit 1400
wobble_limit 0.5
rider 85
luggage 15
gauge 10 30 12 35 14 41 16 48 18 58
gauge 20 71 22 86 24 107 26 135 28 173
gauge_step 0.5
readings 24.0 22.5 24.0 23.0 24.0 22.5 24.0 22.5 24.0 23.0 24.0 23.0
readings 23.5 22.5 24.0 22.5 24.0 22.5 24.0 23.0 24.0 22.5 24.0 22.5
readings 24.0 23.0 24.0 22.5 24.0 23.0 24.0 22.5 24.0 22.5 24.0 23.0
