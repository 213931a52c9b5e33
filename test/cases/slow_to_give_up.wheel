spokes 40
cross 0 1
rim_diameter 417
flange_diameter 69
flange_offset 30 24
spoke_diameter 2.3
rim_radial 168
rim_lateral 138
rim_torsion 71
rim_axial 7413
tension_limit 1300
wobble_limit 0.3
rider 55
luggage 21
gauge  6 150  10 292  12 340  14  400  16  472  18  572
gauge 20 692  22 840  24 1048 26 1320  28 1700  30 2300
gauge_step 0.25
readings 24.0  24.5  26.75 24.25 26.75 24.75 24.75 24.75 26.75 24.0
readings 26.75 24.0  26.5  23.75 26.75 23.0  25.25 26.75 25.5  26.75
readings 25.25 slack 30    29.75 slack 28.25 20.25 slack 30    25.75
readings 19.25 22.75 30    24.25 18.75 27.0  22.5  23.5  30    22.0
wobble  0.1   0.03 -0.03 -0.08 -0.12 -0.14 -0.15 -0.14 -0.12 -0.1
wobble -0.09 -0.1  -0.11 -0.12 -0.13 -0.12 -0.08  0.0   0.14  0.3
wobble  0.48  0.62  0.69  0.74  0.84  1.01  1.25  1.49  1.65  1.7
wobble  1.64  1.51  1.3   1.04  0.78  0.56  0.41  0.31  0.25  0.18
hop     0.03  0.05  0.06  0.07  0.08  0.09  0.1   0.09  0.07  0.06
hop     0.06  0.06  0.06  0.06  0.06  0.05  0.03  0.02  0.05  0.08
hop     0.1   0.03 -0.13 -0.17 -0.07  0.03  0.09  0.03 -0.11 -0.19
hop    -0.22 -0.24 -0.23 -0.12 -0.01  0.04  0.04 -0.02 -0.06 -0.03
