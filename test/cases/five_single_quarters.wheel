spokes 36
cross 0 2
first_spoke left
rim_diameter 390
flange_diameter 94
flange_offset 30 24
spoke_diameter 2.3
rim_radial 106
rim_lateral 133
rim_torsion 58
tension_limit 1400
wobble_limit 0.3
rider 101
luggage 14
tensions 632 805 659 828 628 796 613 830 654 794 642 829 582 763 579 826 620 792 581 766 611 729 652 800 595 814 637 813 655 795 629 825 643 832 661 793
wobble -0.19 -0.06 0.08 0.21 0.31 0.37 0.39 0.37 0.29 0.19 0.06 -0.08 -0.21 -0.31 -0.37 -0.39 -0.37 -0.29 -0.19 -0.06 0.08 0.21 0.31 0.37 0.39 0.37 0.29 0.19 0.06 -0.08 -0.21 -0.31 -0.37 -0.39 -0.37 -0.29
hop -0.07 -0.05 -0.02 0 0.03 0.06 0.08 0.1 0.12 0.13 0.14 0.15 0.15 0.15 0.14 0.13 0.11 0.09 0.07 0.05 0.02 -0 -0.03 -0.06 -0.08 -0.1 -0.12 -0.13 -0.14 -0.15 -0.15 -0.15 -0.14 -0.13 -0.11 -0.09
