# A new survey inside the valley. The middle of its north edge is 5 cm out.
grid harbor origin 410000 100000 spacing 2500 2500 nodes 3 2
1.2,-2.00 1.2500,-2.000 1.300,-2.00
1.2,-2.05 1.2925,-2.015 1.325,-2.06
