spokes 24
cross 0 1
first_spoke left
rim_diameter 615
flange_diameter 93
flange_offset 30 26
spoke_diameter 2
rim_radial 153
rim_lateral 124
rim_torsion 39
tension_limit 1400
wobble_limit 0.3
rider 103
luggage 4
tensions 804 1002 818 836 880 1045 665 978 821 1006 794 834 948 1002 581 1177 864 671 912 1045 690 1041 770 899
wobble 0.05 0.1 0.16 0.27 0.41 0.5 0.48 0.31 0.11 -0.03 0.02 0.28 0.71 1.14 1.34 1.17 0.69 0.16 -0.19 -0.3 -0.24 -0.14 -0.05 0.01
hop -0.08 -0.12 -0.09 -0.06 -0.09 -0.05 0.04 0.01 -0.08 -0.12 -0.08 -0.07 -0.1 0 0.13 0.17 0.32 0.43 0.22 -0.01 -0.1 -0.13 -0.09 -0.05
