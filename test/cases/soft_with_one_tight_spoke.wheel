spokes 36
cross 3
rim_diameter 610
flange_diameter 92
flange_offset 22 20
spoke_diameter 1.5
rim_radial 200
rim_lateral 120
rim_torsion 45
tension_limit 1200
wobble_limit 1
rider 85
luggage 52
tensions 1023 801  967 823  942 897  876 902 886 929  876 872
tensions  947 853  967 778 1034 793 1000 782 998 891  892 914
tensions  789 870 1149 838  771 933  892 853 981 804 1000 759
wobble -0.84 -0.68 -0.46 -0.19  0.08  0.33  0.53  0.66  0.71  0.66  0.53  0.33
wobble  0.08 -0.20 -0.46 -0.69 -0.84 -0.89 -0.83 -0.65 -0.35  0.03  0.46  0.89
wobble  1.26  1.52  1.61  1.52  1.26  0.89  0.46  0.03 -0.35 -0.64 -0.83 -0.89
