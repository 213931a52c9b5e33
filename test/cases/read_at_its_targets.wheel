# A station bike's rear wheel, in the numbers that its gauge shows.
spokes 36
cross 3
rim_diameter 600
flange_diameter 92
flange_offset 30 26
rim_radial 150
rim_lateral 120
rim_torsion 50
wobble_limit 0.5
rider 85
gauge 10  292   12  340   14  400   16  472   18  572   # a reading, and its newtons
gauge 20  692   22  840   24 1048   26 1320   28 1700
gauge_step 0.5
tension_limit 1200
luggage 46
readings 23.5 22.0 23.5 22.0 23.5 22.0 23.5 22.0 23.5 22.0 23.5 22.0
readings 23.5 22.0 23.5 22.0 23.5 22.0 23.5 22.0 23.5 22.0 23.5 22.0
readings 23.5 22.0 23.5 22.0 23.5 22.0 23.5 22.0 23.5 22.0 23.5 22.0
