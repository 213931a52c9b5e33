spokes 36
cross 0 2
first_spoke left
rim_diameter 390
flange_diameter 89
flange_offset 33 28
spoke_diameter 1.8
rim_radial 142
rim_lateral 174
rim_torsion 71
tension_limit 1400
wobble_limit 0.3
rider 66
luggage 10
tensions 760 1004 813 913 812 1015 785 895 771 896 865 994 816 980 844 966 809 966 872 966 834 994 748 896 781 166 752 919 175 884 826 983 744 920 862 924
wobble 0.33 0.51 0.63 0.68 0.64 0.52 0.35 0.13 -0.11 -0.33 -0.51 -0.63 -0.68 -0.64 -0.52 -0.35 -0.13 0.11 0.33 0.51 0.63 0.68 0.64 0.52 0.35 0.13 -0.11 -0.33 -0.51 -0.63 -0.68 -0.64 -0.52 -0.35 -0.13 0.11
hop 0.07 0.09 0.11 0.13 0.14 0.15 0.15 0.15 0.14 0.13 0.12 0.1 0.08 0.05 0.03 0 -0.02 -0.05 -0.07 -0.09 -0.11 -0.13 -0.14 -0.15 -0.15 -0.15 -0.14 -0.13 -0.12 -0.1 -0.08 -0.05 -0.03 -0 0.02 0.05
