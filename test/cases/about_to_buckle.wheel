spokes 32
cross 3
rim_diameter 610
flange_diameter 92
flange_offset 20
rim_radial 200
rim_lateral 110
rim_torsion 45
tension_limit 1900
wobble_limit 2
rider 50
luggage 0
tensions 1915 1915 1315 1315 1315 1315 1315 1315 1315 1315 1315 1315 1315 1315 1315 1315
tensions 1315 1315 1315 1315 1315 1315 1315 1315 1315 1315 1315 1315 1315 1315 1315 1315
