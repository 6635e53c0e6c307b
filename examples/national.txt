# The base grid comes first. Each line of shifts is a row, and the southernmost is first.
grid national origin 400000 100000 spacing 10000 10000 nodes 4 3
1.0,-2.0 1.2,-2.0 1.4,-2.0 1.6,-2.0
1.0,-2.2 1.2,-2.2 1.4,-2.2 1.6,-2.2
1.0,-2.4 1.2,-2.4 1.4,-2.4 1.6,-2.4

# Its edges agree with the national grid, and its middle node doesn't have to.
grid valley origin 410000 100000 spacing 5000 5000 nodes 3 3
1.2,-2.0 1.30,-2.00 1.4,-2.0
1.2,-2.1 1.35,-2.12 1.4,-2.1
1.2,-2.2 1.30,-2.20 1.4,-2.2
