# Notes

## Open questions about the spec
None.

## Rules that must always hold
1. My point is shifted by the finest grid that contains it, and a shared edge always goes the same
   way. A point outside all grids is refused, and never given a guessed shift.
2. A reversed point converts forward to the point that I gave, and is the only place that does, or
   else I'm told why it has no answer. A converted point never comes back as another place, and
   outside every bad cell's reach, I get it back or am told of two old points.
3. No jump along an edge that's over my tolerance goes unreported, unless the district has only one
   point of that edge.
4. `check` names every steep grid, and no other, and never exits with 0 on a file that has one.
5. A trimmed file has every node that my district needs, with the same values, and converts each
   point there exactly as the full file does. It passes `check` if the full file does, given
   3 micrometers more tolerance for rounding.
6. Inserting a grid changes no point outside it, and a refused or interrupted insert leaves my file
   as it was.
7. After a replace, my file has each of the text's grids exactly as I gave it, and every other grid
   as it was. Some point uses each grid that it added.
8. Running the same replace a second time changes nothing.
9. A blend changes no point outside the blended grids, and no untied node that's the width or more
   from every tied one.
10. If `blend` exits with 0, its output passes `check` at that tolerance.
11. Blending the same grids of a blend's output again changes nothing.
12. A file means the same in either byte order, and a damaged one is refused.

## Other rules
These are the rules that neither SPEC.md nor README.md gives. A grid *outranks* another if it would
win a point that both contain.

### Text and options
- A line may end in LF, CR LF, CR CR LF or CR alone. What's printed always has LF.
- A width, limit or tolerance is refused if it's negative, or has over six decimal places.
- Counts of steep pairs and of changed nodes have no commas. The count of seams has them.

### Reversing
- `reverse` goes by the old points that its file covers. So the new point may be just outside the
  grids or the district. A trimmed file answers a point that the full file refuses as having two, if
  the other one is beyond the district.
- Within a bad cell's reach, a point is refused as unsettled if the cell stretches the map so far
  that its old point falls between two micrometers, or if 40,000 steps of searching one grid's bad
  cells aren't enough, as where a cell is squeezed to a line. That's so even if another cell or grid
  has an answer.
- Where neighboring micrometers convert to the same point, `reverse` gives one of them, and a bad
  cell anywhere in the grid can change which. A cell that lies wholly inside one finer grid never
  costs a point its answer. But it can change the reason that's given for a point that has none, and
  whether an old point at an edge, which misses by a micrometer, is noticed.

### Checking
- The base's border and a trim's cuts aren't seams.
- Every stored node counts toward a grid's being steep, even under a finer grid or beyond the
  district.
- A grid's worst pair of nodes is the one whose larger difference is the greatest share of its
  distance. Among equals, it's the one whose first node is furthest south, then furthest west, and
  then the pair in a row before the pair in a column.

### Trimming
- A district has to share an area with the file. Trimming again keeps what the two districts have in
  common.
- In a trimmed file, a grid only has to nest within the district, and one that's wholly outside it
  can't be inserted. A replacement is stored whole.

### Replacing
`--replace` makes these checks in this order, and refuses at the first that fails.
1. The grids go in one after another, so each has to fit beside an old grid that's only replaced
   later in the text.
2. No point that uses a replaced grid may be outside all of the text's grids, even if the grid that
   it would go to has the same shift there. The refusal names the old grid and one such point. So a
   resurvey may leave out what's beyond the district, or under a grid that outranks the old one.
3. Some point has to use each grid with a new name, and the refusal names the first in the text that
   has none. One point of the district is enough, even on an edge. A grid whose name is already in
   the file needs none.

### Blending
- `blend` takes the lowest-ranked grid first, and each sees the results of those before it. A
  repeated name counts once.
- Each square micrometer that's outside a grid, and has one of its nodes as a corner, belongs to the
  highest-ranked grid that covers it, if any. The node is tied to the lowest-ranked of those owners,
  if its own grid outranks that one. It gets that grid's shift, rounded as in `convert`.
- An untied node that's under the width from the nearest tied node of its grid adds that node's
  correction times (1 − distance / width), even under a finer grid. Distance is east plus north.
  Equally near nodes give the mean of their corrections, counting zero ones. The result is rounded
  once, to a micrometer, with halves going up, so −1.5 becomes −1.
- The report has each blended grid in the file's order, and names the node with the largest east or
  north change. Among equals, it's the furthest south, and then the furthest west.
- A refusal for a correction that's over the limit names the lowest-ranked grid that has one, and
  that grid's largest, with equals settled as in the report. A correction is measured against the
  grid beyond as it is after its own blend.
- A shift that would be too large to store is refused.
