#!/bin/sh
# Runs a national-sized file through every command: 1,000 km square at 1 km, with 400 local grids.
set -eu
. "$(dirname "$0")/helpers.sh"

awk 'BEGIN {
  print "grid base origin 0 0 spacing 1000 1000 nodes 1001 1001"
  for (k = 0; k < 400; k++) {
    printf "grid local%d origin %d %d", k, k % 20 * 20000, int(k / 20) * 20000
    print " spacing 500 500 nodes 41 41"
  }
}' | with_shifts \
  'sprintf("%.4f,%.4f", 90 + 5 * sin(x / 90000) + y / 200000, -70 + 4 * cos(y / 70000))' \
  > national.txt

# All of these are in the district that's cut out below.
awk 'BEGIN {
  for (i = 0; i < 100000; i++) printf "%.3f %.3f\n", 300100 + i * 2.003, 300100 + i * 7919 % 200000
}' > old.txt

"$PROGRAM" build national.txt -o national.grid --byte-order big
"$PROGRAM" dump national.grid > dump.txt
"$PROGRAM" build dump.txt -o again.grid --byte-order big
cmp national.grid again.grid
"$PROGRAM" check national.grid | grep -qx '800 seams checked, 0 with a jump over 0.001 m'

"$PROGRAM" convert national.grid old.txt > new.txt
"$PROGRAM" reverse national.grid new.txt > back.txt
paste old.txt back.txt | awk '
  ($1 - $3) ^ 2 > 0.0000015 ^ 2 || ($2 - $4) ^ 2 > 0.0000015 ^ 2 { print "moved:", $0; exit 1 }'

"$PROGRAM" trim national.grid --district 300100 300100 500400 500400 -o district.grid
"$PROGRAM" convert district.grid old.txt | cmp - new.txt
[ "$(wc -c < district.grid)" -lt "$(($(wc -c < national.grid) / 10))" ]

print_grid 'grid blunder origin 700000 700000 spacing 10 10 nodes 2 2' '"0,0"' > blunder.txt
"$PROGRAM" insert national.grid blunder.txt
"$PROGRAM" info national.grid | grep -qx 'big-endian, 402 grids'
expect_exit 1 "$PROGRAM" check national.grid
grep -qx '804 seams checked, 4 with a jump over 0.001 m' out

# The blunder is refused. Once it's allowed, all 401 local grids are blended, and no jump is left.
expect_exit 2 "$PROGRAM" blend national.grid -o smooth.grid --width 2000
expect_text err 'grid blunder needs a correction'
"$PROGRAM" blend national.grid -o smooth.grid --width 2000 --limit 100 > report.txt
[ "$(grep -c ' changed' report.txt)" = 401 ]
grep -qx '804 seams checked, 0 with a jump over 0.001 m' report.txt

# Replacing all 401 with their blended versions gives the blended file, and so does a second run.
"$PROGRAM" dump smooth.grid | sed -n '/^grid local0 /,$p' > resurvey.txt
for run in first second; do
  "$PROGRAM" insert national.grid resurvey.txt --replace
  cmp national.grid smooth.grid
done

# Four million nodes that slope by 0.3, with a blunder that a finer grid covers.
{
  print_grid 'grid base origin 0 0 spacing 1 1 nodes 2001 2001' \
    'sprintf("%.1f,%.1f", i + j == 0 ? 2000 : 0.3 * x, 0.3 * y)'
  print_grid 'grid cover origin 0 0 spacing 0.5 1 nodes 3 2' 'sprintf("%g,%g", 0.3 * x, 0.3 * y)'
} > sloping.txt
awk 'BEGIN {
  for (i = 0; i < 100000; i++) printf "%.6f %.6f\n", i * 0.02, i * 7919 % 200000 / 100
}' > old.txt

"$PROGRAM" build sloping.txt -o sloping.grid
"$PROGRAM" convert sloping.grid old.txt > new.txt
"$PROGRAM" reverse sloping.grid new.txt > back.txt
cmp old.txt back.txt
expect_exit 1 "$PROGRAM" check sloping.grid
grep -qxF 'base is steep at 8004000 pairs of nodes, worst from 0 0 to 0 1 (east -2000, north 0.3)' \
  out

# Four million nodes that are all 5 cm out, blended at a width that reaches every one of them.
{
  print_grid 'grid base origin -1000 -1000 spacing 5000 5000 nodes 2 2' '"1,2"'
  print_grid 'grid town origin 0 0 spacing 1 1 nodes 2000 2000' '"1.05,2"'
} > town.txt

"$PROGRAM" build town.txt -o town.grid
"$PROGRAM" blend town.grid -o smooth.grid --width 2000 > report.txt
diff - report.txt <<END
town: 4000000 nodes changed, most at 0 0 (east -0.05, north 0)
4 seams checked, 0 with a jump over 0.001 m
END
echo '500 1000' | "$PROGRAM" convert smooth.grid | grep -qx '501.012500 1002.000000'
"$PROGRAM" blend smooth.grid -o again.grid --width 1000000 > report.txt
grep -qx 'town: 0 nodes changed' report.txt
cmp smooth.grid again.grid
