spokes 40
cross 1 1
first_spoke right
rim_diameter 540
flange_diameter 53
flange_offset 34 21
spoke_diameter 2.3
rim_radial 243
rim_lateral 184
rim_torsion 54
tension_limit 1400
wobble_limit 0.3
rider 55
luggage 4
tensions 1131 361 1051 724 1195 776 1213 677 112 734 1074 719 1062 740 1177 668 1168 737 1058 694 1417 747 1070 730 1167 749 1196 719 414 758 1091 670 1155 664 1229 705 1092 717 1084 761
wobble -0.34 -0.34 -0.3 -0.23 -0.14 -0.04 0.07 0.17 0.25 0.31 0.34 0.34 0.3 0.23 0.14 0.04 -0.07 -0.17 -0.25 -0.31 -0.34 -0.34 -0.3 -0.23 -0.14 -0.04 0.07 0.17 0.25 0.31 0.34 0.34 0.3 0.23 0.14 0.04 -0.07 -0.17 -0.25 -0.31
hop -0.15 -0.15 -0.15 -0.14 -0.13 -0.12 -0.1 -0.08 -0.06 -0.04 -0.02 0.01 0.03 0.05 0.07 0.09 0.11 0.13 0.14 0.14 0.15 0.15 0.15 0.14 0.13 0.12 0.1 0.08 0.06 0.04 0.02 -0.01 -0.03 -0.05 -0.07 -0.09 -0.11 -0.13 -0.14 -0.14
