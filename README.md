# shiftgrid

Builds and trims files of nested shift grids, converts points with them between an old survey and a
new one, finds steep grids and jumps where the grids meet, and mends the jumps. Coordinates are
eastings and northings in meters, and are kept exactly, to the micrometer.

    stet build -o shiftgrid

    ./shiftgrid build examples/national.txt -o national.grid --byte-order big
    ./shiftgrid insert national.grid examples/harbor.txt
    ./shiftgrid insert national.grid examples/harbor.txt --replace  # as after a resurvey
    ./shiftgrid info national.grid

    echo '415000 105000 Mill Hill' | ./shiftgrid convert national.grid
    # 415001.350000 104997.880000 Mill Hill
    echo '415001.35 104997.88' | ./shiftgrid reverse national.grid --show-grid
    # 415000.000000 105000.000000 valley

    ./shiftgrid check national.grid --tolerance 0.01
    # harbor, north edge, against valley: 0.05 m at 412500 102500 (east 0.03, north 0.04)
    # 6 seams checked, 1 with a jump over 0.01 m

    ./shiftgrid blend national.grid harbor -o smooth.grid --width 2000
    # harbor: 1 node changed, most at 412500 102500 (east -0.03, north -0.04)
    # 6 seams checked, 0 with a jump over 0.001 m

    ./shiftgrid trim national.grid --district 416000 101000 424000 104000 -o district.grid
    ./shiftgrid dump district.grid

It exits with 0 if all is well, 1 if it refused a point or found a jump or a steep grid, and 2 if it
couldn't do the job.

- **convert** and **reverse** read a file of points, or standard input. A line has an easting and a
  northing, separated by spaces or tabs, and what follows them is copied. A refused line comes out
  behind `# refused:`, with the reason on standard error, and the rest are still converted.
- **A point uses the finest grid that contains it,** edges included. That's the one whose cells have
  the smallest area, and among equals, the one whose name sorts first by bytes. The shift is
  interpolated bilinearly, and added.
- **reverse** refuses a point that has no old point, or has two. A cell is *bad* if its shifts change
  by over half the distance between two of its points, as after a slipped decimal point. Its *reach*
  is the rectangle around its four corners, each moved by its own shift, plus a millimeter all round.
  A point in a bad cell's reach takes longer, and may be refused as too steep. Any other takes about
  as long as without the slip. A cell that's wholly inside one finer grid never costs a converted
  point its answer.
- **check** gives the largest jump on each seam, which is where one side of a grid meets one
  neighbor. **An edge of which the district has only one point is no seam,** so a jump at that point
  isn't reported or counted. The tolerance is 1 mm unless you give one. Then it lists each steep
  grid, whatever the tolerance, with its worst pair of nodes:

      town is steep at 4 pairs of nodes, worst from 1200 1100 to 1200 1200 (east 810, north 0)

  A grid is *steep* if the east or north shifts of two neighbors in a row or a column differ by more
  than a quarter of the distance between them, which usually means a mistake in it. **A slip within
  a quarter of the spacing isn't found,** such as 15 for 1.5 in a 100 m grid.
- **blend** mends the jumps around the grids that you name, or around all but the base, and writes a
  new file in which only shifts differ. A node on a grid's edge is *tied* if what's beyond it is
  coarser, or as fine with a later name. It gets that grid's shift, and the difference is its
  *correction*. Other nodes get a share of the nearest correction, which fades to nothing at
  `--width`. That's 0 unless you give one. NOTES.md has the exact rules.

  It prints what changed in each grid, and then what `check` would for the new file, and exits as
  `check` would. The file is written even if that's 1. It refuses a trimmed file, and a correction
  of over `--limit`, or 1 m, to the east or north, since that's a blunder which blending would hide.

  **A jump can remain where nodes don't line up, or beside a grid that wasn't blended.** Nodes don't
  line up where the grid beyond has a node between two of this grid's, or a third grid's corner is
  between two nodes. A blend can also make a grid steep, if a correction is large for its spacing.
- **insert** changes the file in place. A new grid has to be finer than the base grid and inside it.
  Two grids may touch, but may overlap only if one is a finer grid inside the other. Their nodes
  needn't line up.

  With `--replace`, a grid that has the name of a local grid replaces it, and takes its place in the
  file's order. It may have its own origin, spacing and number of nodes, but has to fit among the
  other grids, including those that were nested in the old one. The base can't be replaced.

  Names have to match exactly, and a grid with a new name is added. `--replace` refuses it if, once
  all the grids are in, no point would use it. **A mistyped name still gets in if the grid fits and
  any point uses it,** and the old grid stays:
  - If it's finer than the old grid and inside it, its points get the new shifts.
  - If it's coarser and reaches past the old grid, only the points beyond that get the new shifts.
  - If it shares no area with the old grid, it's added like any other.

  A name that's mistyped as another local grid's is taken for a resurvey of that one.

  **An insert never changes a point outside the grids that you give it.** So a resurvey that's smaller
  or has moved is refused if it leaves out a point that uses the old grid, unless another grid in the
  same text has that point. To give up ground, dump the file, edit it and build it again.
- **trim** takes the district's west, south, east and north edges, in old coordinates. The new file
  remembers them, and refuses points beyond them. It keeps a local grid that has only an edge or a
  corner in the district. `info` says that such a grid `touches the district`, and not what it's
  inside.

## The text form
`build` and `insert` read this, and `dump` prints it. For `build`, the first grid is the base.

    # The origin is the south-west node. Rows go from south to north.
    grid valley origin 410000 100000 spacing 5000 5000 nodes 3 2
    1.2,-2.0 1.30,-2.00 1.4,-2.0
    1.2,-2.1 1.35,-2.12 1.4,-2.1

Each pair of numbers is east and then north, so `nodes` gives columns and then rows. A trimmed
file's text begins with `district WEST SOUTH EAST NORTH`. To change a file's byte order, dump it and
build it again.

## The binary file
Lengths are in micrometers, and there's no padding. Every number is in the file's byte order.

| Field | Holds |
|-|-|
| 4 bytes | `SHFG` |
| u16 | 0x0102, which shows the byte order |
| u16 | the version, 1 |
| 4 × i64 | the district's west, south, east and north. If it's not trimmed, they're ±10¹⁴ |
| u32 | the number of grids. Each has the next four fields, and the base is first |
| u32, bytes | the size of its name, and the name in UTF-8 |
| i64, i64, u32 | its west edge, the spacing of its columns, and their number |
| i64, i64, u32 | its south edge, the spacing of its rows, and their number |
| i32, i32 for each node | the east and north shifts, by rows from the south-west |
| u32 | the CRC-32 of all that's before it |

So grids lie within 100,000 km of 0, and shifts are up to about 2,147 m.

## How sure is it?
**Proved,** of grids and points once they've been read:
- **Converting.** A point uses the finest grid that contains it, with ties settled by name. It's
  refused exactly when it's outside all grids or the district. Converting it can't overflow or crash.
- **Interpolating.** The shift is the bilinear blend of the four corners of the point's cell, to the
  nearest micrometer, and is never outside their range. Two cells agree on the line between them,
  and a point on a node gets that node's shift.
- **Trimming.** A trim keeps every grid's part of the district, and each node that it keeps has its
  old place and value. Every point in the district converts exactly as before, and every other is
  refused. The file is saved in the byte order that was read.
- **Inserting.** Grids always nest, after a read, an insert, a trim or a blend. An insert keeps the
  other grids as they were, and changes no point outside the new one.
- **Replacing.** The new file has each of your grids exactly as you gave it, in the place of the one
  with its name, or else at the end, in your order. The other grids, the district and the byte order
  are as they were. Every point outside your grids converts as before. The base's name is refused,
  and so is a name that comes twice. Some point uses each grid that was added.
  - The same replace again isn't refused, and changes nothing.
- **Reversing.** If an old point converts exactly to yours, then yours never comes back as another
  place, and is never said to be outside or in a gap. One of three things happens:
  - You get a point that converts exactly to yours, within 1.002 mm of that old one along each axis.
  - It's refused as having two old points. The two that are named are over 1 mm apart, and both
    convert to within a micrometer of yours.
  - It's refused as too steep. That takes a bad cell that has your point in its reach, and isn't
    wholly inside one finer grid. A cell's change and the distance are measured before rounding, by
    the larger of east and north.

  Any other point is also only refused as too steep in a bad cell's reach, and `check` names that
  cell's grid. A gap is only blamed if some grid would have shifted an old point there, but that old
  point uses another grid. The search for a point can't crash.
- **Checking.** Wherever a step across an edge goes from one grid into another that reaches that
  edge, and the shift jumps by over the tolerance plus 3 micrometers, `check` lists that seam and
  exits with 1, unless it can't print. Each jump that it lists is the true difference between the
  two grids, at a point on that edge, and its length is rounded up. The search can't crash.
  - This leaves out grids that meet only at a corner, or are a micrometer apart. A step between
    those can jump by twice the tolerance. It also leaves out an edge of which the district has only
    one point. The 3 micrometers are for rounding.
- **Steep grids.** `check` lists every steep grid, and no other, in the file's order. If there is
  one, it exits with 1, unless it can't print.
- **Blending.** Only the shifts of the grids that you chose change, so a point that uses any other
  grid converts as before. Each tied node has the shift of the grid that it's tied to, as that is
  in the new file. An untied node that's the width or more from every tied one is unchanged, and no
  shift changes by more than the limit, east or north. The file is saved in the byte order that was
  read.
  - Blending the same grids again changes nothing, at any width or limit.
  - `blend` exits as `check` would for what it saved, unless it can't print. It prints nothing until
    it has saved, and refuses a trimmed file, an unknown name and the base's.
- **The binary file.** What's written has the layout above, and reads back the same in either byte
  order. Nothing else is accepted. A good file is refused if any one byte is changed, if it's cut
  short, or if anything is added to its end. No bytes can crash the reader, short of running out of
  memory.
  - Wider damage is left to the CRC-32, which misses about one case in four billion.

The compiler also checks that the tool only changes a file by replacing it whole, in turn with other
runs. The proofs about the commands themselves trust Stet's library.

**Checked on every call:** a reversed point converts forward to within a micrometer, along each axis,
of the point that you gave. That holds for steep grids too.

**Only tested:**
- That `reverse` answers a point that rounding skips, so that no old point converts to it exactly,
  and which reason it gives when there's no answer.
- That `reverse` answers a point that has just one old point, within a bad cell's reach. It often
  can't if the cell is squeezed almost to a line, or is stretched so that a second old point falls
  between two micrometers.
- That slips and long lines of local grids don't slow `reverse` or a replace down.
- That `check` lists no seam that's within the tolerance, and exits with 0 for a good file. That it
  lists no seam against a grid that isn't the one beyond the edge, against a walk over the whole map.
- That a district passes `check` if its file does, given 3 micrometers more tolerance.
- A steep grid's count of pairs, and which is the worst, against a sorted list of them all.
- That `insert` accepts every grid that fits, such as one that only touches another. Its claim says
  so, but by the code's own test of what fits.
- That `--replace` refuses only the base, a repeated name, a grid that doesn't fit, a point that's
  left out and a new grid that no point uses, against a slow model that rebuilds the file and tries
  every point. Which grid a refusal names.
- How much an untied node within the width changes, against a slow model. That no jump is left where
  nodes line up and every grid is blended.
- That `blend` refuses no correction that's within the limit. That it refuses a shift that's too
  large to store, and an output that's its input. Its count of changed nodes, and which nodes it
  names.
- That a trim keeps no more cells than it needs.
- That nothing else can crash, such as an insert, a replace, a trim, a blend, or the setup that
  `reverse` does before its first point.
- Reading and writing grid text and lists of points, and the text of reports. That each command hands
  your grids, points and options to the proved code, saves or prints its answer, and passes on its
  exit code.
- That a refused insert, replace or blend leaves the file as it was. That a crash or a second run
  during `build`, `trim`, `blend` or `insert` leaves a whole file, and loses no insert.

The claims are beside the code. Their longer definitions and proofs are in files of their own in
src/: bilinear.stet for interpolating, slopes.stet, unit_steps.stet and corner_bound.stet for
reversing, crossings.stet and jump_bound.stet for checking, tie_rule.stet and blend_rules.stet for
blending, and layout.stet for the binary file.

Time grows with the number of grids, since each point is tried against them all. A million points
took 0.3 s each way with one grid. With 2,500 grids and 8 million nodes, they took 6 s to convert
and 16 s to reverse, in 140 MB. With a slipped node among a million, a million points outside its
reach took 0.9 s, against 0.7 s without it. In its reach, each took about 0.1 ms, and a point that's
given up on as too steep takes up to 10 ms.
Reading a file compares every two grids, which took 0.2 s for 10,000 of them and 5 s for 40,000.
If a grid has a bad cell, `reverse` first cuts it around the finer grids, which took under a second
for 40,000 scattered ones, or 10,000 in a line.
Blending a grid of 2,000 by 2,000 nodes took under a second at any width, in 160 MB, and one of
6,000 by 6,000 took 7 s, in 1.4 GB. Blending 40,000 small grids took 10 s.
Replacing a grid of 6,000 by 6,000 nodes took 2 s, in 1.4 GB, and replacing 40,000 small ones 9 s.
Adding 40,000 with `--replace` took 16 s.
