# A bent wheel with four spokes that go slack.
spokes 24
cross 1 2
first_spoke right
rim_diameter 615
flange_diameter 84
flange_offset 29 24
spoke_diameter 2
rim_radial 152
rim_lateral 80
rim_torsion 72
tension_limit 1200
wobble_limit 0.5
rider 52
luggage 5
tensions 600 504 917 349 434 852 733 245 819 610 526 586 800 461 705 559 618 560 728 555 715 439 682 630
wobble -0.39 0.67 1.68 2.35 2.58 2.48 2.08 1.35 0.33 -0.71 -1.43 -1.61 -1.3 -0.66 0.04 0.62 0.92 0.89 0.51 -0.09 -0.76 -1.28 -1.47 -1.16
hop -0.06 -0.1 -0.04 0.16 0.11 -0.15 -0.09 0.11 0.1 0.09 0.11 0 -0.05 0.02 0.08 0.1 0.04 -0.11 -0.21 -0.18 -0.04 0.08 0.06 -0.03
