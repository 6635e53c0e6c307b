#!/bin/sh
# Runs a national-sized file through every command: 1,000 km square at 1 km, with 400 local grids.
set -eu

awk 'function grid(name, west, south, step, nodes,    i, j, x, y) {
  print "grid", name, "origin", west, south, "spacing", step, step, "nodes", nodes, nodes
  for (j = 0; j < nodes; j++) {
    for (i = 0; i < nodes; i++) {
      x = west + i * step
      y = south + j * step
      printf "%.4f,%.4f ", 90 + 5 * sin(x / 90000) + y / 200000, -70 + 4 * cos(y / 70000)
    }
    print ""
  }
}
BEGIN {
  grid("base", 0, 0, 1000, 1001)
  for (k = 0; k < 400; k++) grid("local" k, k % 20 * 20000, int(k / 20) * 20000, 500, 41)
}' > national.txt

# All of these are in the district that's cut out below.
awk 'BEGIN {
  for (i = 0; i < 100000; i++) printf "%.3f %.3f\n", 300100 + i * 2.003, 300100 + i * 7919 % 200000
}' > old.txt

"$PROGRAM" build national.txt -o national.grid --byte-order big
"$PROGRAM" dump national.grid > dump.txt
"$PROGRAM" build dump.txt -o again.grid --byte-order big
cmp national.grid again.grid
"$PROGRAM" check national.grid | grep -qx '800 seams checked, 0 with a jump over 0.001 m'

"$PROGRAM" convert national.grid old.txt > new.txt
"$PROGRAM" reverse national.grid new.txt > back.txt
paste old.txt back.txt | awk '
  ($1 - $3) ^ 2 > 0.0000015 ^ 2 || ($2 - $4) ^ 2 > 0.0000015 ^ 2 { print "moved:", $0; exit 1 }'

"$PROGRAM" trim national.grid --district 300100 300100 500400 500400 -o district.grid
"$PROGRAM" convert district.grid old.txt | cmp - new.txt
[ "$(wc -c < district.grid)" -lt "$(($(wc -c < national.grid) / 10))" ]

printf 'grid blunder origin 700000 700000 spacing 10 10 nodes 2 2\n0,0 0,0\n0,0 0,0\n' > blunder.txt
"$PROGRAM" insert national.grid blunder.txt
"$PROGRAM" info national.grid | grep -qx 'big-endian, 402 grids'
code=0
"$PROGRAM" check national.grid > jumps.txt || code=$?
[ "$code" = 1 ]
grep -qx '804 seams checked, 4 with a jump over 0.001 m' jumps.txt
