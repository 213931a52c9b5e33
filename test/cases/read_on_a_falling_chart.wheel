spokes 36
cross 3
rim_diameter 600
flange_diameter 92
flange_offset 30 26
rim_radial 150
rim_lateral 120
rim_torsion 50
tension_limit 1200
wobble_limit 0.5
rider 85
luggage 15
wobble -0.1 -0.1 -0.1 -0.1 0 0 0.1 0.2 0.3 0.4 0.4 0.3 0.2 -0.1 -0.5 -1 -1.5 -1.9 -2.1 -1.9 -1.5 -1 -0.5 -0.1 0.2 0.3 0.4 0.4 0.3 0.2 0.1 0 0 -0.1 -0.1 -0.1
gauge 1.2 200 0.8 400 0.6 600 0.5 760 0.4 1000
gauge 0.3 1400 0.25 1700
gauge_step 0.01
readings 0.45 0.55 0.42 0.47 0.46 0.52 0.42 0.46 0.51 0.49 0.46 0.43
readings 0.51 0.59 0.39 0.63 0.33 0.43 slack 0.38 0.31 0.70 0.39 0.50
readings 0.46 0.47 0.46 0.44 0.49 0.48 0.43 0.47 0.46 0.54 0.42 0.48
