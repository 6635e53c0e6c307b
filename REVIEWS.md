# Reviews

## 2027-01-09, of e51ac69
One bug, which is slowness. I found no wrong answer, lost data or panic.

### Bug: one bad base node makes `reverse` take minutes, if local grids run from south to north
The file has a 1 km base with one slipped node (900 for 90), and 1,000 sites, each 500 m square, along
a road that runs north. The points are over 100 km from the sites, and 400 km from the bad node.

    awk -v slip=900 -v turn=0 'BEGIN {
      print "grid base origin 0 0 spacing 1000 1000 nodes 1001 1001"
      for (j = 0; j <= 1000; j++) {
        for (i = 0; i <= 1000; i++) printf "%d,-70 ", (i == 700 && j == 700 ? slip : 90)
        print ""
      }
      for (k = 0; k < 1000; k++) {
        x = 100000 + k * 137 % 400 + k / 1000; y = 1000 * k + 250
        printf "grid site%d origin %.3f %.3f spacing 250 250 nodes 3 3\n", k, turn ? y : x, turn ? x : y
        for (j = 0; j < 3; j++) print "90,-70 90,-70 90,-70"
      }
    }' > road.txt
    awk 'BEGIN { for (i = 0; i < 200000; i++) print 210000 + i, 210000 + i }' > points.txt
    shiftgrid build road.txt -o road.grid
    time shiftgrid reverse road.grid points.txt > /dev/null

- **Right:** a second or two. With the road running east (`turn=1`) it takes 1.1 s, and without the
  slip (`slip=90`) 0.4 s. README.md gives 26 s for a million points among 2,500 grids, and names only
  a cost at the start for a steep base.
- **Seen:** 180 s, for the same answers. Starting takes 0.5 s of that, so every point is slow.
- `insert --replace` is slow on a similar layout, with no steep grid. Grid `region` is 1,000 km square
  from 0 0, and holds strips of 5,000 by 100 m, with strip k at 1000 + k, 1000 + 200k. Refusing a
  `region` whose origin was mistyped, so that it misses them, took 5.5 s for 2,000 strips and 44 s for
  4,000. With 10,000 scattered towns in their place, it took 0.8 s.

### For the owner to decide
I tried each of these. They follow the ticket, README.md or NOTES.md, but could hurt a user.
1. **A resurvey with a mistyped name can have no effect, and nothing says so.** With `town` at 100 m in
   the file, `--replace` with a 200 m `Town` of the same extent exits with 0. It's added under the old
   grid, every point keeps its old shift, and `check` passes, even with the two 0.5 m apart. So it goes
   for `Zürich` with its ü encoded the other way, where the two names look the same in `info`.
2. **A resurvey can't give up ground** (NOTES.md's open question). The ticket allows a new origin,
   spacing and size, but a 400 m town that's resurveyed at 30 m, out to 390 m, is refused. One out to
   420 m goes in, and then the old grid can't be put back. Both need the hand edit that the ticket
   wanted to end.
3. **One slipped node can cost most of a fine grid its `reverse` answers.** In a 2 km town at 5 m,
   with `900,-700` for `90,-70` at 15 15, 695 of 1,000 points were refused as too steep. One is
   1590 430, whose only old point, 1500 500, is 1.5 km from that node. At 10 m none was refused.
   `check` does name the node.
4. **A slip within a quarter of the spacing passes `check`.** With 15 for 1.5 in a 100 m grid, it exits
   with 0, and a point there is 13.5 m out.
5. **Grid text that's cut inside its last number is accepted.** A resurvey ending in `1.1,2` for
   `1.1,2.75` replaced the good grid, and exited with 0.
6. **A trimmed file answers a point that the full file refuses as having two old points,** if one is
   beyond the district. It gave 499.7 198, where 500.2 198 converts to the same place.
7. **`check` doesn't compare grids that meet only at a corner.** A 2 mm step there passed at 1 mm.

### What I tried
- Some 6,600 random files against a separate model in exact arithmetic: `build`, `dump`, `convert`,
  `reverse`, `check`'s jumps, `blend`, `trim` and 40,000 replaces, each accepted one run twice. They had
  shared edges, equal cells, steep grids, cells from a micrometer up, and trims a micrometer off an edge.
- Files through links, as their own output, missing, read-only or with long names. Piping `dump` into
  `build` and `--replace` on the same file, and appending `convert`'s output to its input.
- Odd numbers, labels and bytes in lists of points, 200,000 refusals, and full or closed outputs.
- Forty replaces and inserts on one file at once, and killing a replace of four million nodes.
- Replaces among 40,000 grids. Blends that leave a jump, which were reported, with exit code 1.
