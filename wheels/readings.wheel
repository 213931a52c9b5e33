# A station bike's rear wheel, in the numbers that its gauge shows.
spokes 36
cross 3
rim_diameter 600
flange_diameter 92
flange_offset 30 26
rim_radial 150
rim_lateral 120
rim_torsion 50

tension_limit 1300
wobble_limit 0.5

rider 85
luggage 15

gauge 10  292   12  340   14  400   16  472   18  572   # a reading, and its newtons
gauge 20  692   22  840   24 1048   26 1320   28 1700
gauge_step 0.5

readings 22.0 22.0 22.5 23.0 22.0 20.5 24.0 19.0 25.5 21.5 12.0 25.5
readings 24.5 18.5 23.0 20.5 25.0 21.0 21.0 24.0 21.5 22.0 23.5 22.0
readings 23.0 21.0 23.5 21.5 23.0 21.0 23.5 22.0 22.5 21.0 23.0 22.5

wobble    0.3  0.3  0.4  0.3  0.1 -0.1 -0.5 -0.9 -1.3 -1.7 -1.8 -1.6
wobble   -1.2 -0.7 -0.1  0.4  0.7  0.9  0.8  0.7  0.5  0.2  0.1 -0.1
wobble   -0.2 -0.2 -0.2 -0.2 -0.2 -0.1 -0.1 -0.1  0.0  0.1  0.1  0.2
