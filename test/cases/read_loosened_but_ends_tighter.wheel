spokes 32
cross 2 3
first_spoke right
rim_diameter 615
flange_diameter 91
flange_offset 35 26
spoke_diameter 1.8
rim_radial 109
rim_lateral 113
rim_torsion 52
tension_limit 1600
wobble_limit 0.3
rider 66
luggage 23
wobble -0.93 -1.03 -1.07 -1.11 -1.21 -1.32 -1.33 -1.16 -0.83 -0.39 0.1 0.61 1.07 1.42 1.59 1.48 1.06 0.42 -0.28 -0.86 -1.2 -1.22 -0.98 -0.61 -0.24 0.07 0.25 0.29 0.19 -0.04 -0.36 -0.69
hop 0.25 0.1 -0.07 -0.09 -0.06 0.12 0.26 0.12 -0.05 -0.09 -0.1 -0.11 -0.11 -0.1 0.04 0.15 0.05 -0.08 -0.07 0.08 0.2 0.09 -0.05 -0.08 -0.09 -0.06 -0.03 -0.07 -0.09 -0.1 -0.06 0.1
gauge 1.2 200 0.8 400 0.6 600 0.5 760 0.4 1000
gauge 0.3 1400 0.25 1700
gauge_step 0.01
readings 0.55 0.44 0.31 0.69 0.30 0.46 0.50 0.45 0.31 0.54 0.37 0.45
readings 0.42 0.38 0.36 0.68 0.34 0.45 0.34 0.45 0.46 0.47 0.31 0.57
readings 0.35 0.47 0.39 0.44 0.37 0.51 0.33 0.41
