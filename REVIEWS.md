# Reviews

## 2027-01-09, of e51ac69
One bug, which is slowness. I found no wrong answer, lost data or panic.

### Bug: one bad base node makes `reverse` take minutes, if local grids run from south to north
The file has a 1 km base with one slipped node (900 for 90), and 1,000 sites, each 500 m square, along
a road that runs north. The points are over 100 km from the sites, and 400 km from the bad node.

    awk -v slip=900 -v turn=0 'BEGIN {
      print "grid base origin 0 0 spacing 1000 1000 nodes 1001 1001"
      for (j = 0; j <= 1000; j++) {
        for (i = 0; i <= 1000; i++) printf "%d,-70 ", (i == 700 && j == 700 ? slip : 90)
        print ""
      }
      for (k = 0; k < 1000; k++) {
        x = 100000 + k * 137 % 400 + k / 1000; y = 1000 * k + 250
        printf "grid site%d origin %.3f %.3f spacing 250 250 nodes 3 3\n", k, turn ? y : x, turn ? x : y
        for (j = 0; j < 3; j++) print "90,-70 90,-70 90,-70"
      }
    }' > road.txt
    awk 'BEGIN { for (i = 0; i < 200000; i++) print 210000 + i, 210000 + i }' > points.txt
    shiftgrid build road.txt -o road.grid
    time shiftgrid reverse road.grid points.txt > /dev/null

- **Right:** a second or two. With the road running east (`turn=1`) it takes 1.1 s, and without the
  slip (`slip=90`) 0.4 s. README.md gives 26 s for a million points among 2,500 grids, and names only
  a cost at the start for a steep base.
- **Seen:** 180 s, for the same answers. Starting takes 0.5 s of that, so every point is slow.
- `insert --replace` is slow on a similar layout, with no steep grid. Grid `region` is 1,000 km square
  from 0 0, and holds strips of 5,000 by 100 m, with strip k at 1000 + k, 1000 + 200k. Refusing a
  `region` whose origin was mistyped, so that it misses them, took 5.5 s for 2,000 strips and 44 s for
  4,000. With 10,000 scattered towns in their place, it took 0.8 s.

### For the owner to decide
I tried each of these. They follow the ticket, README.md or NOTES.md, but could hurt a user.
1. **A resurvey with a mistyped name can have no effect, and nothing says so.** With `town` at 100 m in
   the file, `--replace` with a 200 m `Town` of the same extent exits with 0. It's added under the old
   grid, every point keeps its old shift, and `check` passes, even with the two 0.5 m apart. So it goes
   for `Zürich` with its ü encoded the other way, where the two names look the same in `info`.
2. **A resurvey can't give up ground** (NOTES.md's open question). The ticket allows a new origin,
   spacing and size, but a 400 m town that's resurveyed at 30 m, out to 390 m, is refused. One out to
   420 m goes in, and then the old grid can't be put back. Both need the hand edit that the ticket
   wanted to end.
3. **One slipped node can cost most of a fine grid its `reverse` answers.** In a 2 km town at 5 m,
   with `900,-700` for `90,-70` at 15 15, 695 of 1,000 points were refused as too steep. One is
   1590 430, whose only old point, 1500 500, is 1.5 km from that node. At 10 m none was refused.
   `check` does name the node.
4. **A slip within a quarter of the spacing passes `check`.** With 15 for 1.5 in a 100 m grid, it exits
   with 0, and a point there is 13.5 m out.
5. **Grid text that's cut inside its last number is accepted.** A resurvey ending in `1.1,2` for
   `1.1,2.75` replaced the good grid, and exited with 0.
6. **A trimmed file answers a point that the full file refuses as having two old points,** if one is
   beyond the district. It gave 499.7 198, where 500.2 198 converts to the same place.
7. **`check` doesn't compare grids that meet only at a corner.** A 2 mm step there passed at 1 mm.

### What I tried
- Some 6,600 random files against a separate model in exact arithmetic: `build`, `dump`, `convert`,
  `reverse`, `check`'s jumps, `blend`, `trim` and 40,000 replaces, each accepted one run twice. They had
  shared edges, equal cells, steep grids, cells from a micrometer up, and trims a micrometer off an edge.
- Files through links, as their own output, missing, read-only or with long names. Piping `dump` into
  `build` and `--replace` on the same file, and appending `convert`'s output to its input.
- Odd numbers, labels and bytes in lists of points, 200,000 refusals, and full or closed outputs.
- Forty replaces and inserts on one file at once, and killing a replace of four million nodes.
- Replaces among 40,000 grids. Blends that leave a jump, which were reported, with exit code 1.

## 2027-01-09, second review, of 40dfe66
Three bugs: one is slowness, and two are small faults in reports on a trimmed file. I found no wrongly
converted point, lost data or panic. The code is as it was in the review above, so its bug is still open.

### Bug 1: one slipped node in a 10 m grid makes `reverse` take minutes, all over that grid
Unlike the bug above, this needs just one local grid. It's 10 km square, with `900,-700` for `90,-70`
at 30 30. Every point is over 7 km from that node.

    awk -v slip=900,-700 'BEGIN {
      print "grid base origin 0 0 spacing 50000 50000 nodes 2 2\n90,-70 90,-70\n90,-70 90,-70"
      print "grid town origin 0 0 spacing 10 10 nodes 1001 1001"
      for (j = 0; j < 1001; j++) {
        for (i = 0; i < 1001; i++) printf "%s ", (i == 3 && j == 3 ? slip : "90,-70")
        print ""
      }
    }' > town.txt
    awk 'BEGIN { for (i = 0; i < 200000; i++) print 5000 + i % 4000, 5000 + i / 50 }' > points.txt
    shiftgrid build town.txt -o town.grid
    time shiftgrid reverse town.grid points.txt > /dev/null

- **Right:** seconds. No shift carries a point of the bad cells that far, and with `slip=90,-70` it
  takes 0.08 s. README.md warns that a steep grid is slower, but gives at most 2 s for 10,000 points.
- **Seen:** 144 s, or 7 s for each 10,000, with the same answers and exit code 0. One node left as
  `0,0` in a 1 m grid cost 8 s for 10,000.

### Bug 2: a file passes `check`, but a district that's cut from it fails
`town` and `farm` meet only at a corner, and the district's west edge runs through it.

    grid base origin 0 0 spacing 1000 1000 nodes 2 2
    1,1 1,1
    1,1 1,1
    grid town origin 200 200 spacing 200 200 nodes 2 2
    1.0008,1 1.0008,1
    1.0008,1 1.0008,1
    grid farm origin 400 400 spacing 300 300 nodes 2 2
    0.9992,1 0.9992,1
    0.9992,1 0.9992,1

Build that as full.grid, and run `trim full.grid --district 400 0 1000 1000 -o part.grid`.

- **Right:** `check part.grid` exits with 0, as `check full.grid` does. NOTES.md says that `check`
  doesn't compare grids that meet only at a corner, and that a trim's cuts aren't seams.
- **Seen:** it exits with 1, and prints `town, north edge, against farm: 0.0016 m at 400 400`. That
  step is real, so the owner may rather have both fail (item 7 above). It passes if the west edge is a
  micrometer to either side. `blend` refuses a trimmed file, so whoever gets the district can't mend it.

### Bug 3: `info` on a trimmed file says that a grid is inside the one beside it
Take the same text with `farm` at `origin 400 200`, so that the two share an edge, and trim it the same
way. It takes a district whose edge runs along a grid's edge, as a town's boundary may.

- **Right:** `town` is `inside base`, as `info full.grid` says. It has no area in common with `farm`.
- **Seen:** `town: east 200 to 400, ... inside farm`, and then `farm: east 400 to 700, ...`.

### For the owner to decide
I tried each of these. They follow README.md or NOTES.md, but could hurt a user.
1. **A slip in a fine grid costs points in a good grid their `reverse` answers.** With bug 1's `town` at
   5 m and 801 by 801 nodes, 839 of 1,000 converted points just east of it were refused as too steep.
   One is 4091 1930, whose only old point, 4001 2000, uses the base and is 4 km from the bad node.
2. **`-o` replaces any file but the input, and says nothing.** Running `build` again on the first text
   undoes every insert and replace since. `trim full.grid ... -o survey.txt` overwrote the grid text.
3. **A list with point numbers first is converted wrongly, with exit code 0,** if the grids reach that
   near 0. `7 300 250` gave `8.000000 301.000000 250`. So it goes for `1 000 300`, with a space in its
   thousands, and for a list that's cut inside its last number.
4. **A rounded spacing leaves a sliver of the base between two grids.** Three cells of 33.333333 m end a
   micrometer short of the next grid. A 1.8 mm step there passed `check`. Where both grids agreed on
   a shift 0.3 m from the base's, `blend` replaced it with the base's. With no sliver, it was kept.
5. **`reverse` can blame a jump in a file that passes `check`.** A 0.5 mm jump leaves a gap, and a point
   in it is refused, though an overlap of that size is answered.
6. **`reverse` is slower among close tiles than README.md's 26 s for a million points suggests.** With
   no bad node, 100,000 points took 1.6 s among 2,500 scattered grids, 10 s among 2,500 adjoining
   tiles of 100 m, and 32 s among 10,000 of 50 m. `convert` took 0.6 s, 0.6 s and 2.3 s.
7. **A replace that's refused for a mistake in a grid's text names the line, but not the grid,** as
   with a spacing of 0 or a short row. The ticket asks for the name "if any grid can't go in".

### What I tried
- One command against another, on 2,000 random files and 5,600 trims along grids' edges: `info` and
  `check` before and after a trim, trimming twice, and replacing before or after a trim. Also `check`,
  `blend` and `reverse` with the grids shuffled and the byte order changed.
- A 2.3 GB file through `build`, `convert`, `insert`, `dump` and `trim`. Also 40,000 tiles, 2,000 levels
  of nesting, 10,000 grids along one edge, two million rows, and 3 million points with CR line ends.
- Points typed at a terminal, slow and non-blocking pipes, closed streams, signals, and a limit on file
  size. Outputs that are pipes or folders. Sixty inserts at once through three paths to one file.
- Byte-order marks in lists, repeated options, negative districts, and the largest numbers that parse.
