# Notes

## Open questions about the spec
None.

## Rules that must always hold
1. My point is shifted by the finest grid that contains it, and a shared edge always goes the same way.
2. A point outside all grids is refused, and never given a guessed shift.
3. A trimmed file has every node that my district needs, with the same values, and converts each
   point there exactly as the full file does.
4. A reversed point converts forward to the point that I gave, and is the only place that does, or
   else I'm told why it has no answer.
5. No jump along an edge that's over my tolerance goes unreported, unless the district has only
   one point of that edge.
6. Inserting a grid changes no point outside it, and a refused or interrupted insert leaves my file
   as it was.
7. A file means the same in either byte order, and a damaged one is refused.
8. `check` names every steep grid, and no other, and never exits with 0 on a file that has one.
9. A converted point never comes back as another place.
10. Outside every bad cell's reach, `reverse` gives my converted point back, or names two old points.
11. A blend changes no point outside the blended grids, and no untied node that's the width or more
    from every tied one.
12. If `blend` exits with 0, its output passes `check` at that tolerance.
13. Blending the same grids of a blend's output again changes nothing.
14. After a replace, my file has each of the text's grids exactly as I gave it, and every other grid
    as it was.
15. Running the same replace a second time changes nothing.
16. After a replace, some point uses each grid that it added.
17. If my file passes `check`, so does every district cut from it, given 3 micrometers more tolerance
    for rounding.

## Other rules
- Coordinates are eastings and northings in meters, on a plane. Nothing wraps around at 180 degrees.
- A grid contains all four of its edges. Of the grids that contain a point, the one with the smallest
  cells wins, and among equals, the name that sorts first. So neither the order of insertion nor a
  trim matters.
- A trimmed file refuses a point beyond its district, even if a cell that it kept reaches that far.
- A jump leaves either a gap that no old point converts to, or an overlap that two do. `reverse`
  refuses a gap. It refuses an overlap if the two old points are more than a millimeter apart along
  either axis, and otherwise gives one of them.
- `check` doesn't compare grids that share no edge. Two that meet only at a corner, or are a
  micrometer apart, are each compared with the grid around them.
- A trimmed file knows only its own district's old points. So it answers a point that the full file
  refuses as having two, if the other one is outside.
- Grid text needs no final newline, so text that's cut inside its last number is accepted.
- Every stored node counts toward a grid's being steep, even under a finer grid or beyond the
  district. `build`, `insert`, `trim` and `convert` accept steep grids.
- A grid's worst pair of nodes is the one whose larger difference is the greatest share of its
  distance. Among equals, it's the one whose first node is furthest south, then furthest west, and
  then the pair in a row before the pair in a column.
- A cell that lies wholly inside one finer grid never costs a point its answer in `reverse`. Such a
  cell can change the reason that's given for a point that has no answer. Rounding can also go the
  other way: for which of two neighboring micrometers is given, and for whether an old point at an
  edge, which misses by a micrometer, is noticed.
- Points and shifts with more than six decimal places are rounded as they're read. An origin, a
  spacing or a district with more is refused, since rounding would move an edge.
- A grid has at least two columns and two rows. Its name is one word, and is unique in its file.
- Blank lines and lines that begin with `#` are skipped in grid text, and copied in lists of points.
- A line of text may end in LF, CR LF, CR CR LF or CR alone. What's printed always has LF.
- `reverse` goes by the old point. The new one may be just outside the grids or the district.
- Within a bad cell's reach, `reverse` refuses a point as too steep if the cell stretches the map so
  far that its old point falls between two micrometers, or if 40,000 steps of searching one grid's
  bad cells aren't enough, as where a cell is squeezed to a line. It does so even if another cell or
  grid has an answer.
- Where neighboring micrometers convert to the same point, `reverse` gives one of them. A bad cell
  anywhere in the grid can change which.
- `check` doesn't count the base's border or a trim's cuts as seams. Shifts are rounded, so between
  nodes a jump can be up to 3 micrometers more than it says.
- `check` rounds a jump's length up to a micrometer, so one that's over the tolerance prints as over.
- If one grid in an insert's text doesn't fit, none is inserted.
- With `--replace`, a grid takes the place of the local grid that has its name. Grids that were nested
  in that one stay. The base's name is refused, and so is a name that's twice in the text.
- Grids go in one after another, so each has to fit beside an old grid that's only replaced later in
  the text. In a trimmed file, a replacement is stored whole.
- A replace is refused if a point that uses a replaced grid is outside all of the text's grids, even
  if the grid that it would go to has the same shift there. The refusal names the old grid and one
  such point, and comes only if all the grids fit. So a resurvey may leave out what's beyond the
  district, under a grid that outranks the old one, or in another of the text's grids.
- A replace is refused for a new grid that no point would use only if nothing else refuses it. It
  names the first in the text. One point of the district is enough, even on an edge. A grid whose
  name is already in the file needs none.
- In a trimmed file, a grid only has to nest within the district, and one that's wholly outside it
  can't be inserted.
- A trim's district has to share an area with the file. Trimming again keeps what the two districts
  have in common.
- `insert`, `trim` and `blend` keep the byte order, and `build` writes little-endian unless it's told
  otherwise.
- `build`, `trim` and `blend` replace an existing output, but never their own input.
- Counts of steep pairs and of changed nodes have no commas. The count of seams has them.
- A grid *outranks* another if it would win a point that both contain. `blend` takes the
  lowest-ranked grid first, and each sees the results of those before it. A repeated name counts once.
- Each square micrometer that's outside a grid, and has one of its nodes as a corner, belongs to the
  highest-ranked grid that covers it, if any. The node is *tied* to the lowest-ranked of those
  owners, if its own grid outranks that one. It gets that grid's shift, rounded as in `convert`.
- An untied node that's under the width from the nearest tied node of its grid adds that node's
  correction times (1 − distance / width), even under a finer grid. Distance is east plus north.
  Equally near nodes give the mean of their corrections, counting zero ones. The result is rounded
  once, to a micrometer, with halves going up, so −1.5 becomes −1.
- `blend` reports each blended grid in the file's order, and names the node with the largest east or
  north change. Among equals, it's the furthest south, and then the furthest west.
- `blend` refuses a correction that's over the limit. It names the lowest-ranked grid that has one,
  and that grid's largest, with equals settled as in the report. A correction is measured against the
  grid beyond as it is after its own blend.
- `blend` refuses a shift that would be too large to store, and a width, limit or tolerance that's
  negative or has over six decimal places.
