spokes 144
cross 8
rim_diameter 600
flange_diameter 92
flange_offset 45
rim_radial 300
rim_lateral 400
rim_torsion 200
rim_axial 20000
tension_limit 1000
wobble_limit 0.5
rider 120
luggage 30
tensions  700 1500  700 1500  700  700 1100    0    0  700  700  700
tensions  700  700  700  700  700  700  700  700  700  700  700  700
tensions  700  700  700  700  700  700  700  700  700  700  700  700
tensions  700  700  700  700  700  700  700  700  700  700  700  700
tensions  700  700  700  700  700  700  700  700  700  700  700  700
tensions  700  700  700  700  700  700  700  700  700  700  700  700
tensions  700  700  700  700  700  700  700  700  700  700  700  700
tensions  700  700  700  700  700  700  700  700  700  700  700  700
tensions  700  700  700  700  700  700  700  700  700  700  700  700
tensions  700  700  700  700  700  700  700  700  700  700  700  700
tensions  700  700  700  700  700  700  700  700  700  700  700  700
tensions  700  700  700  700  700  700 1300 1100  300 1500  700 1100
