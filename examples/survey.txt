# Two local surveys that jump along their edges, for blend to mend.
grid national origin 0 0 spacing 400 400 nodes 4 3
1,-2 1.4,-2 1.8,-2 2.2,-2
1,-2.4 1.4,-2.4 1.8,-2.4 2.2,-2.4
1,-2.8 1.4,-2.8 1.8,-2.8 2.2,-2.8
grid dock origin 800 0 spacing 50 100 nodes 3 3
1.83,-2 1.88,-2 1.93,-2
1.83,-2.1 1.88,-2.1 1.93,-2.1
1.83,-2.2 1.88,-2.2 1.93,-2.2
grid town origin 400 0 spacing 100 100 nodes 5 5
1.44,-2 1.54,-2 1.64,-2 1.74,-2 1.84,-2
1.440003,-2.1 1.54,-2.1 1.65,-2.13 1.74,-2.1 1.84,-2.1
1.44,-2.2 1.54,-2.2 1.64,-2.2 1.74,-2.2 1.84,-2.2
1.48,-2.32 1.54,-2.3 1.64,-2.3 1.74,-2.3 1.84,-2.3
1.44,-2.4 1.5,-2.4 1.64,-2.4 1.74,-2.4 1.84,-2.4
