spokes 36
cross 1 2
first_spoke left
rim_diameter 540
flange_diameter 66
flange_offset 30 26
spoke_diameter 2.3
rim_radial 128
rim_lateral 181
rim_torsion 49
tension_limit 1600
wobble_limit 0.5
rider 100
luggage 16
wobble 0.24 0.25 0.23 0.19 0.14 0.06 -0.05 -0.18 -0.33 -0.47 -0.53 -0.51 -0.42 -0.29 -0.12 0.08 0.3 0.53 0.74 0.89 0.93 0.81 0.54 0.19 -0.2 -0.56 -0.83 -0.97 -0.94 -0.78 -0.56 -0.33 -0.12 0.04 0.15 0.21
hop -0.06 -0.06 -0.06 -0.05 -0.07 -0.08 -0.05 0.06 0.25 0.29 0.12 -0.03 -0.07 -0.08 -0.06 -0.06 -0.08 -0.07 -0.02 0.14 0.21 0.08 -0.05 -0.08 -0.08 -0.04 0.1 0.21 0.1 -0.03 -0.05 -0.06 -0.06 -0.06 -0.06 -0.05
gauge 10 292 12 340 14 400 16 472 18 572
gauge 20 692 22 840 24 1048 26 1320 28 1700
gauge_step 0.5
readings 24.0 24.0 23.5 23.5 23.5 24.0 23.0 27.5 19.5 18.0 25.5 26.0
readings 20.5 25.5 22.0 24.0 23.5 23.0 26.5 24.0 10.0 26.5 25.0 22.5
readings 21.5 26.5 24.5 12.5 24.5 27.5 19.5 25.0 22.5 25.0 23.0 23.5
