# A search that only scored the finished wheel would come across no list with a safe order.
spokes 36
cross 1 2
first_spoke left
rim_diameter 600
flange_diameter 75
flange_offset 35 25
spoke_diameter 2.3
rim_radial 218
rim_lateral 181
rim_torsion 41
tension_limit 1200
wobble_limit 1
rider 55
luggage 6
tensions 840 1118 800 1076 851 1120 850 1169 783 1114 761 1141 797 1043 756 1031 762 1195 805 1148 768 1070 816 1186 830 1077 741 1196 762 1079 795 1182 780 1082 793 1041
wobble -0.05 -0.11 -0.17 -0.22 -0.27 -0.31 -0.34 -0.36 -0.37 -0.36 -0.35 -0.32 -0.29 -0.25 -0.2 -0.14 -0.08 -0.01 0.05 0.11 0.17 0.22 0.27 0.31 0.34 0.36 0.37 0.36 0.35 0.32 0.29 0.25 0.2 0.14 0.08 0.01
hop -0.14 -0.14 -0.15 -0.15 -0.15 -0.14 -0.12 -0.11 -0.09 -0.06 -0.04 -0.01 0.01 0.04 0.06 0.09 0.11 0.12 0.14 0.14 0.15 0.15 0.15 0.14 0.12 0.11 0.09 0.06 0.04 0.01 -0.01 -0.04 -0.06 -0.09 -0.11 -0.12
