# Spoke 36 is safe to tighten first, but then the rest of the list gets stuck.
spokes 36
cross 2 4
first_spoke left
rim_diameter 558
flange_diameter 80 71
flange_offset 21 31
spoke_diameter 1.76
thread_pitch 0.442
rim_radial 160
rim_lateral 120
rim_torsion 58
rim_axial 6163
tension_limit 1377
wobble_limit 1.24
reserve 13
rider 0
bike 0
luggage 33
bump 1.76
tensions 1198 915 1280 915 1285 936 1220 901 1294 883 1188 918 1212 920 1236 869 1189 931 1210 903 1288 915 1265 916 1285 947 1250 911 1182 920 1230 928 1218 894 1278 933
wobble 0 0.88 1.52 1.75 1.52 0.88 0 -0.88 -1.52 -1.75 -1.52 -0.88 0 0.88 1.52 1.75 1.52 0.88 0 -0.88 -1.52 -1.75 -1.52 -0.88 0 0.88 1.52 1.75 1.52 0.88 0 -0.88 -1.52 -1.75 -1.52 -0.88
hop 0.04 0.05 -0.04 0.08 0 -0.01 -0.02 -0.03 -0.06 0.03 0.08 0.03 0.01 0.05 0.09 -0.04 -0.01 -0.07 0.08 0.09 -0.09 -0.02 -0.08 0.09 -0.06 -0.04 0.08 -0.03 0 -0.08 -0.05 0.08 0.09 -0.01 0.07 -0.02
