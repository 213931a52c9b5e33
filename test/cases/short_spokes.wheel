spokes 8
cross 0 1
rim_diameter 292
flange_diameter 28 278
flange_offset 7.4 31.4
spoke_diameter 1.57
thread_pitch 0.24
rim_radial 1070
rim_lateral 450
rim_torsion 5.6
rim_axial 1020
tension_limit 5000
wobble_limit 10
reserve 30
rider 2
luggage 0
bike 8
bump 10
tensions 1725 3120 1725 4750 1725 0 1725 4886
