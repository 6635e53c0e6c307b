# shiftgrid

shiftgrid converts map coordinates from an old national survey to a new one, and back again.

The two surveys give slightly different coordinates to the same spot on the ground. The old one's
errors vary from place to place, so no one formula can correct them. Instead, the correction is
measured at the nodes of a regular grid. It's called a *shift*, and is so many meters east and so
many north. A coarse *base* grid covers the whole country, and finer local grids lie inside it,
where the ground has been surveyed more closely.

shiftgrid builds those grids into one binary file, and converts points with it. It can also check
the file for mistakes, mend the jumps where grids meet, add new grids, and cut out one district.

## Build a file, convert a point and reverse it
Run these commands in this folder. The lines that begin with `#` show what they print.

    stet build -o shiftgrid
    ./shiftgrid build examples/national.txt -o national.grid

    echo '415000 105000 Mill Hill' | ./shiftgrid convert national.grid
    # 415001.350000 104997.880000 Mill Hill

    echo '415001.35 104997.88' | ./shiftgrid reverse national.grid --show-grid
    # 415000.000000 105000.000000 valley

The first two compile the program, and make a grid file from text. Then `convert` takes an old point
to the new survey, and `reverse` takes it back. With `--show-grid`, either one names the grid that
it used.

Every command exits with 0 if all is well, with 1 if it refused a point or found a jump or a steep
grid, and with 2 if it couldn't do the job.

### Lists of points
`convert` and `reverse` read the file that you name after the grid file, or else standard input.
Each line has an easting and a northing in meters, separated by spaces or tabs. Whatever follows
them is copied, and so are blank lines and lines that begin with `#`.

**A point's number or name has to follow its coordinates.** A number that comes first is read as the
easting, so `7 300 250` is taken for the point 7 300 with the label 250. A space between thousands
misleads it in the same way.

A refused line comes out behind `# refused:`, with the reason on standard error, and the other lines
are still converted.

### How a point is converted
A point uses the finest grid that contains it, edges included. That's the one whose cells have the
smallest area, and among equals, the one whose name sorts first by bytes. So the order of the grids
doesn't matter. The shift is interpolated bilinearly from the corners of the point's cell, and is
added to the point. A point outside all grids is refused.

### When a point can't be reversed
`reverse` looks for the old point that converts to yours, and refuses yours in four cases.
- **The old point would be outside** the area that the file covers.
- **It's in a gap.** Where two grids meet and their shifts disagree, there's a *jump*, which can
  leave new points that no old point converts to. Even a jump that's small enough to pass `check`
  can.
- **It has two old points,** as a jump or a mistake in a grid can also cause. If those are within a
  millimeter of each other along both axes, you get one of them.
- **It's unsettled,** and the message says that the shifts change too steeply. That takes a *bad*
  cell, whose shifts change by over half the distance between two of its points, as they can after a
  slipped decimal point. A bad cell's *reach* is the rectangle around its four corners, each moved
  by its own shift, plus a millimeter all round. Only a point in a reach is refused this way.

## The text form
`build` and `insert` read grids in this form, and `dump` prints a file in it. For `build`, the first
grid is the base.

    # The origin is the south-west node. Rows go from south to north.
    grid valley origin 410000 100000 spacing 5000 5000 nodes 3 2
    1.2,-2.0 1.30,-2.00 1.4,-2.0
    1.2,-2.1 1.35,-2.12 1.4,-2.1

Each pair of numbers is east and then north, so `nodes` gives columns and then rows. A grid has at
least two of each. Its name is one word, and is unique in its file. Blank lines and lines that begin
with `#` are skipped. A trimmed file's text begins with `district WEST SOUTH EAST NORTH`.

A local grid has to be finer than the base, and inside it. Two grids may touch, but may overlap only
if one is a finer grid inside the other. Their nodes needn't line up.

## Looking after a file
These examples carry on from the one above.

### See what's in it
`info` lists a file's grids, and `dump` prints them in full.

    ./shiftgrid info national.grid
    # little-endian, 2 grids
    # national: east 400000 to 430000, north 100000 to 120000, spacing 10000 x 10000, 4 x 3 nodes
    # valley: east 410000 to 420000, north 100000 to 110000, spacing 5000 x 5000, 3 x 3 nodes, inside national

### Add or replace a local grid
`insert` changes the file in place. If any grid in your text doesn't fit, none is inserted.

    ./shiftgrid insert national.grid examples/harbor.txt
    ./shiftgrid insert national.grid examples/harbor.txt --replace

Use `--replace` after a resurvey. A grid that has the name of a local grid then replaces it, and
takes its place in the file's order. It may have its own origin, spacing and number of nodes, but
has to fit among the other grids, including those that were nested in the old one, which stay. The
base can't be replaced, and no name may come twice in the text.

**An insert never changes a point outside the grids that you give it.** So a resurvey that's smaller
or has moved is refused if it leaves out a point that uses the old grid, unless another grid in the
same text has that point. To give up ground, dump the file, edit it and build it again.

Names have to match exactly, and a grid with a new name is added. `--replace` refuses it if, once
all the grids are in, no point would use it. **A mistyped name still gets in if the grid fits and
any point uses it,** and the old grid stays:
- If it's finer than the old grid and inside it, its points get the new shifts.
- If it's coarser and extends past the old grid, only the points beyond that get the new shifts.
- If it shares no area with the old grid, it's added like any other.

A name that's mistyped as another local grid's is taken for a resurvey of that one.

### Check it for jumps and steep grids
`check` measures the largest jump on each *seam*, which is where one side of a grid meets one
neighbor. It lists the seams that are over the tolerance, which is 1 mm unless you give one.

    ./shiftgrid check national.grid --tolerance 0.01
    # harbor, north edge, against valley: 0.05 m at 412500 102500 (east 0.03, north 0.04)
    # 6 seams checked, 1 with a jump over 0.01 m

Then it lists each steep grid, whatever the tolerance, with its worst pair of nodes. A grid is
*steep* if the east or north shifts of two neighbors in a row or a column differ by more than a
quarter of the distance between them, which usually means a mistake in it. Every grid that has a bad
cell is steep. No command refuses a grid for being steep, so run `check` before you publish a file.

There are three things that `check` doesn't find:
- **It misses a slip within a quarter of the spacing,** such as 15 for 1.5 in a 100 m grid.
- It doesn't compare two grids that meet only at a corner, or are a micrometer apart, as a rounded
  spacing such as 33.333333 can leave them. It compares each with the grid around them.
- In a trimmed file, an edge of which the district has only one point is no seam, so a jump at that
  point isn't reported or counted.

### Mend the jumps
`blend` mends the jumps around the grids that you name, or around all but the base. It writes a new
file in which only shifts differ.

    ./shiftgrid blend national.grid harbor -o smooth.grid --width 2000
    # harbor: 1 node changed, most at 412500 102500 (east -0.03, north -0.04)
    # 6 seams checked, 0 with a jump over 0.001 m

A node on a grid's edge is *tied* if what's beyond it is coarser, or as fine with a later name. It
gets that grid's shift, and the difference is its *correction*. Other nodes get a share of the
nearest correction, which fades to nothing at `--width`. That's 0 unless you give one. NOTES.md has
the exact rules.

`blend` prints what changed in each grid, and then what `check` would for the new file, and exits as
`check` would. The file is written even if that's 1. It refuses a trimmed file. It also refuses a
correction of over `--limit` to the east or north, since that's a blunder which blending would hide.
The limit is 1 m unless you give one.

**A jump can remain where nodes don't line up, or beside a grid that wasn't blended.** Nodes don't
line up where the grid beyond has a node between two of this grid's, or a third grid's corner is
between two nodes. A blend can also make a grid steep, if a correction is large for its spacing.

### Cut out a district
`trim` writes a smaller file for one district. Give it the west, south, east and north edges, in old
coordinates.

    ./shiftgrid trim national.grid --district 416000 101000 424000 104000 -o district.grid

The new file remembers those edges, and refuses points beyond them, even in a cell that it kept. It
keeps a local grid that has only an edge or a corner in the district. `info` says that such a grid
`touches the district`, and not what it's inside.

## Limits
- Coordinates are on a plane, so nothing wraps around at 180 degrees. Grids lie within 100,000 km of
  0, and shifts are up to about 2,147 m.
- Lengths are kept exactly, to the micrometer. Points and shifts with more than six decimal places
  are rounded as they're read. An origin, a spacing or a district with more is refused, since
  rounding would move an edge.
- Text needs no final newline, so text that was cut short inside its last number is accepted.
- **`-o` replaces an existing file without asking,** unless that's the command's own input.
- Each point is tried against every grid, so time grows with their number. A million points take
  under a second with one grid. With 2,500 grids and 8 million nodes, they take about 7 s to convert
  and 12 s to reverse, in 140 MB. Reversing is several times slower among small grids that adjoin,
  and a point in a bad cell's reach can take up to 10 ms.
- Reading a file compares every two grids, which takes under a second for 10,000 of them and up to
  about 10 s for 40,000. The whole file is held in memory, and blending or replacing a grid of 6,000
  by 6,000 nodes takes up to 1.4 GB.

## The binary file
A file may be in either byte order. `build` writes little-endian unless you give `--byte-order big`,
and the other commands keep the order that they read. To change it, dump the file and build it
again.

Lengths are in micrometers, and there's no padding. Every number is in the file's byte order.

| Field | Holds |
|-|-|
| 4 bytes | `SHFG` |
| u16 | 0x0102, which shows the byte order |
| u16 | the version, 1 |
| 4 × i64 | the district's west, south, east and north. If it's not trimmed, they're ±10¹⁴ |
| u32 | the number of grids. Each has the next four fields, and the base is first |
| u32, bytes | the size of its name, and the name in UTF-8 |
| i64, i64, u32 | its west edge, the spacing of its columns, and their number |
| i64, i64, u32 | its south edge, the spacing of its rows, and their number |
| i32, i32 for each node | the east and north shifts, by rows from the south-west |
| u32 | the CRC-32 of all that's before it |

## What's proved, and what's only tested
The program is written in Stet, whose compiler proves claims about the code for every input. A test
only tries some inputs.

### What's proved
These hold for grids and points once they've been read.
- **Converting.** A point uses the finest grid that contains it, with ties settled by name. It's
  refused exactly when it's outside all grids or the district. Converting it can't overflow or
  crash.
- **Interpolating.** The shift is interpolated bilinearly from the four corners of the point's cell,
  to the nearest micrometer, and is never outside their range. Two cells agree on the line between
  them, and a point on a node gets that node's shift.
- **Trimming.** A trim keeps every grid's part of the district, and each node that it keeps has its
  old place and value. Every point in the district converts exactly as before, and every other is
  refused. The file is saved in the byte order that was read.
- **Inserting.** Grids always nest, after a read, an insert, a trim or a blend. An insert keeps the
  other grids as they were, and changes no point outside the new one.
- **Replacing.** The new file has each of your grids exactly as you gave it, in the place of the one
  with its name, or else at the end, in your order. The other grids, the district and the byte order
  are as they were. Every point outside your grids converts as before. The base's name is refused,
  and so is a name that comes twice. Some point uses each grid that was added.
  - The same replace again isn't refused, and changes nothing.
- **Reversing.** If an old point converts exactly to yours, then yours never comes back as another
  place, and is never said to be outside or in a gap. One of three things happens:
  - You get a point that converts exactly to yours, within 1.002 mm of that old one along each axis.
  - It's refused as having two old points. The two that are named are over 1 mm apart, and both
    convert to within a micrometer of yours.
  - It's refused as unsettled. That takes a bad cell that has your point in its reach, and isn't
    wholly inside one finer grid. A cell's change and the distance are measured before rounding, by
    the larger of east and north.

  Any other point is also only refused as unsettled in a bad cell's reach, and `check` names that
  cell's grid. A gap is only blamed if some grid would have shifted an old point there, but that old
  point uses another grid. The search for a point can't crash.
- **Checking.** Wherever a step across an edge goes from one grid into another that reaches that
  edge, and the shift jumps by over the tolerance plus 3 micrometers, `check` lists that seam and
  exits with 1, unless it can't print. Each jump that it lists is the true difference between the
  two grids, at a point on that edge, and its length is rounded up to a micrometer. The search
  can't crash.
  - This leaves out grids that meet only at a corner, or are a micrometer apart. A step between
    those can jump by twice the tolerance. It also leaves out an edge of which the district has only
    one point. The 3 micrometers are for rounding.
- **Steep grids.** `check` lists every steep grid, and no other, in the file's order. If there is
  one, it exits with 1, unless it can't print.
- **Blending.** Only the shifts of the grids that you chose change, so a point that uses any other
  grid converts as before. Each tied node has the shift of the grid that it's tied to, as that is
  in the new file. An untied node that's the width or more from every tied one is unchanged, and no
  shift changes by more than the limit, east or north. The file is saved in the byte order that was
  read.
  - Blending the same grids again changes nothing, at any width or limit.
  - `blend` exits as `check` would for what it saved, unless it can't print. It prints nothing until
    it has saved, and refuses a trimmed file, an unknown name and the base's.
- **The binary file.** What's written has the layout above, and reads back the same in either byte
  order. Nothing else is accepted. A good file is refused if any one byte is changed, if it's cut
  short, or if anything is added to its end. No bytes can crash the reader, short of running out of
  memory.
  - Wider damage is left to the CRC-32, which misses about one case in four billion.

The compiler also checks that the tool only changes a file by replacing it whole, in turn with other
runs. The proofs about the commands themselves trust Stet's library.

### What's checked on every call
A reversed point converts forward to within a micrometer, along each axis, of the point that you
gave. That holds in a bad cell's reach too.

### What's only tested
- **Reversing.** `reverse` answers a point that rounding skips, so that no old point converts to it
  exactly. Within a bad cell's reach, it answers a point that has just one old point, though it
  often can't if the cell is squeezed almost to a line, or is stretched so that a second old point
  falls between two micrometers. Which reason it gives when there's no answer is only tested too.
- **Checking.** `check` lists no seam that's within the tolerance, and exits with 0 for a good file.
  It lists no seam against a grid that isn't the one beyond the edge, which is tested by a walk over
  the whole map. A steep grid's count of pairs and its worst pair are compared with a sorted list of
  them all.
- **Trimming.** A trim keeps no more cells than it needs. A district passes `check` if its file
  does, given 3 micrometers more tolerance.
- **Inserting.** `insert` accepts every grid that fits, such as one that only touches another. Its
  claim says so, but by the code's own test of what fits.
- **Replacing.** `--replace` refuses only the base, a repeated name, a grid that doesn't fit, a
  point that's left out and a new grid that no point uses. That's compared with a slow model, which
  rebuilds the file and tries every point. Which grid and which point a refusal names is only tested
  too.
- **Blending.** How much an untied node within the width changes is compared with a slow model. No
  jump is left where nodes line up and every grid is blended. `blend` refuses no correction that's
  within the limit, and does refuse a shift that's too large to store, and an output that's its
  input. Its count of changed nodes, and which nodes it names, are only tested too.
- **Text and commands.** Reading and writing grid text and lists of points is only tested, and so is
  the text of reports. Each command hands your grids, points and options to the proved code, saves
  or prints its answer, and passes on its exit code.
- **Keeping your file.** A refused insert, replace or blend leaves the file as it was. A crash or a
  second run during `build`, `trim`, `blend` or `insert` leaves a whole file, and loses no insert.
- **Crashes.** Nothing else crashes, such as an insert, a replace, a trim, a blend, or the setup
  that `reverse` does before its first point.
- **Speed.** Slips and long lines of local grids don't slow `reverse` or a replace down.

## Finding your way in the code
src/main.stet is the command line, and each other module in src/ begins by saying what it's for. The
claims are beside the code that they're about, and their longer definitions and proofs are in the
files that say "Nothing here is compiled". src/slopes.stet defines steep grids, bad cells and their
reach.

A module's tests are beside it, and each command's are in src/commands/. The scripts in test/ run
large files through the built program. To check everything, run `stet prove --thorough`, and then
`stet test --thorough --scripts`.
