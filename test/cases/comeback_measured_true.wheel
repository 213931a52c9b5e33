# A station bike's rear wheel, back for the third time with a broken spoke.
spokes 36
cross 3                 # one number for both sides, or left and then right
rim_diameter 600        # mm
flange_diameter 92      # mm
flange_offset 30 26     # mm
rim_radial 150          # N·m²
rim_lateral 120
rim_torsion 50
tension_limit 1400      # N
wobble_limit 0.5        # mm
rider 85                # kg
luggage 15
tensions 1040  860  920  880  900 1060 1270  380  820 1240 1000  780
tensions 1070  820 1060  790 1030  930  840 1160 1180  300 1100 1090
tensions  910  990  870  860  920  790 1320  700  910  900  950  840
wobble 0 0 0 0 0 0 0 0 0 0 0 0
wobble 0 0 0 0 0 0 0 0 0 0 0 0
wobble 0 0 0 0 0 0 0 0 0 0 0 0
