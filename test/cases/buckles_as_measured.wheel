spokes 24
cross 2
rim_diameter 540
flange_diameter 70
flange_offset 32 24
rim_radial 220
rim_lateral 100
rim_torsion 45
tension_limit 1400
wobble_limit 0.5
rider 70
luggage 5
tensions 5000 3750 5000 3750 5000 3750 5000 3750 5000 3750 5000 3750 5000 3750 5000 3750 5000 3750 5000 3750 5000 3750 5000 3750
