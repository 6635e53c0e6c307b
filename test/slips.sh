#!/bin/sh
# Times reverse in a fine grid with slipped nodes, at points that no bad cell reaches. Each run
# should take under a second, so the limit leaves room for a slow machine.
set -eu
. "$(dirname "$0")/helpers.sh"

awk 'BEGIN {
  for (i = 0; i < 100000; i++) printf "%.6f %.6f\n", 7000 + i % 400, 5000 + i / 250
}' > old.txt
awk '{ printf "%.6f %.6f\n", $1 + 90, $2 - 70 }' old.txt > new.txt

# Takes a condition on a node's column i and row j, for those that have slipped.
reverse_with_slips() {
  {
    print_grid 'grid base origin 0 0 spacing 50000 50000 nodes 2 2' '"90,-70"'
    print_grid 'grid town origin 0 0 spacing 10 10 nodes 1001 1001' "$1"' ? "900,-700" : "90,-70"'
  } > town.txt
  "$PROGRAM" build town.txt -o town.grid
  timeout 10 "$PROGRAM" reverse town.grid new.txt > back.txt
  cmp old.txt back.txt
}

reverse_with_slips 'i == 3 && j == 3'
reverse_with_slips 'i == j'
reverse_with_slips 'j == 480'

# Over half a million bad cells, whose reach ends 100 m short of the points.
reverse_with_slips 'i <= 607 && (i + j) % 2 == 0'
