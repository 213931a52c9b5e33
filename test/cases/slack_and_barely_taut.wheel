# A wheel whose spokes have all worked loose, one to 0 N and one to 10 N.
spokes 36
cross 3
rim_diameter 600
flange_diameter 92
flange_offset 30 26
rim_radial 150
rim_lateral 120
rim_torsion 50

tension_limit 1400
wobble_limit 0.5

rider 85
luggage 15

tensions 460 0 430 10 450 300 480 370 440 400 350 420
tensions 420 380 470 390 440 370 260 410 430 390 450 380
tensions 470 400 440 280 430 410 460 390 450 370 440 400
