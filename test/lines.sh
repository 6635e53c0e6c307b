#!/bin/sh
# Times reverse and a replace beside long lines of local grids, running north and then east. Each
# should take under a second, so the limits leave room for a slow machine.
set -eu
. "$(dirname "$0")/helpers.sh"

awk 'BEGIN { for (i = 0; i < 20000; i++) printf "%.6f %.6f\n", 210000 + i, 210000 + i }' > old.txt
awk '{ printf "%.6f %.6f\n", $1 + 90, $2 - 70 }' old.txt > new.txt

for turn in 0 1; do
  # A base with one slipped node, and 1,000 sites along a road.
  print_grid 'grid base origin 0 0 spacing 1000 1000 nodes 1001 1001' \
    'i == 700 && j == 700 ? "900,-70" : "90,-70"' > road.txt
  awk -v turn=$turn 'BEGIN {
    for (k = 0; k < 1000; k++) {
      x = 100000 + k * 137 % 400 + k / 1000
      y = 1000 * k + 250
      printf "grid site%d origin %.3f %.3f", k, turn ? y : x, turn ? x : y
      print " spacing 250 250 nodes 3 3"
    }
  }' | with_shifts '"90,-70"' >> road.txt
  "$PROGRAM" build road.txt -o road.grid
  timeout 10 "$PROGRAM" reverse road.grid new.txt > back.txt
  cmp old.txt back.txt

  # A region with 4,000 staggered strips, and a resurvey of it that misses them all.
  awk -v turn=$turn 'function grid(name, x, y, width, height) {
    if (turn) print "grid", name, "origin", y, x, "spacing", height, width, "nodes 2 2"
    else print "grid", name, "origin", x, y, "spacing", width, height, "nodes 2 2"
  }
  BEGIN {
    grid("base", 0, 0, 3000000, 3000000)
    grid("region", 0, 0, 1000000, 1000000)
    for (k = 0; k < 4000; k++) grid("strip" k, 1000 + k, 1000 + 200 * k, 5000, 100)
  }' | with_shifts '"0,0"' > strips.txt
  "$PROGRAM" build strips.txt -o strips.grid
  print_grid 'grid region origin 900000 900000 spacing 1000000 1000000 nodes 2 2' '"0,0"' \
    > moved.txt
  expect_exit 2 timeout 10 "$PROGRAM" insert strips.grid moved.txt --replace
  expect_text err 'the new grid region leaves out 0 0,'
done
