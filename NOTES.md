# Notes

## Open questions about the spec
- **Are coordinates meters or degrees?** The spec says "map coordinates", so they're eastings and
  northings in meters, on a plane. Nothing wraps around at 180 degrees.
- **What is the rule for shared edges?** The spec asks for one, and doesn't give it. A grid contains
  all four of its edges. Of the grids that contain a point, the one with the smallest cells wins,
  and among equals, the name that sorts first. So neither the order of insertion nor a trim matters.
- **What does a trimmed file do outside its district?** It refuses the point, even if a cell that it
  kept reaches that far. A finer grid may have been cut away there, so the answer could be wrong.
- **What is the reverse of a point at a jump?** A jump leaves either a gap that no old point converts
  to, or an overlap that two do. A gap is refused. So is an overlap, if the two old points are more
  than a millimeter apart along either axis. If they're closer, one of them is given.
- **Should `check` compare grids that share no edge, but are a step apart?** Two that meet only at a
  corner, or are a micrometer apart, are each compared with the grid around them. If one is 1 mm
  over and the other 1 mm under, both pass, though a step between them jumps by 2 mm. Comparing them
  too would report that, and would fail some files that pass today.
- **Should a trimmed file know of an overlap across its border?** It only has the old points in its
  district. If the other one is outside, it answers a point that the full file refuses as having two.
  The other way is to refuse every point near the border.
- **Should a steep grid be refused, or reported by `check`?** The spec says that shifts are small,
  but gives no limit. So a slipped decimal point inside a grid is accepted, and `convert` uses it.
- **Should grid text have to end with a newline?** It needn't, so text that's cut inside its last
  number is accepted, as `-2` for `-2.06`. Requiring one would refuse some files that were typed.

## Rules that must always hold
1. My point is shifted by the finest grid that contains it, and a shared edge always goes the same way.
2. A point outside all grids is refused, and never given a guessed shift.
3. A trimmed file has every node that my district needs, with the same values, and converts each
   point there exactly as the full file does.
4. A reversed point converts forward to the point that I gave, and is the only place that does, or
   else I'm told why it has no answer.
5. No jump along an edge that's over my tolerance goes unreported.
6. Inserting a grid changes no point outside it, and a refused or interrupted insert leaves my file
   as it was.
7. A file means the same in either byte order, and a damaged one is refused.

## Other rules
- Points and shifts with more than six decimal places are rounded as they're read. An origin, a
  spacing or a district with more is refused, since rounding would move an edge.
- A grid has at least two columns and two rows. Its name is one word, and is unique in its file.
- Blank lines and lines that begin with `#` are skipped in grid text, and copied in lists of points.
- A line of text may end in LF, CR LF, CR CR LF or CR alone. What's printed always has LF.
- `reverse` goes by the old point. The new one may be just outside the grids or the district.
- `reverse` refuses a point as too steep if a steep grid stretches the map so far that its old point
  falls between two micrometers, or if 20,000 steps of searching that grid aren't enough, as where a
  cell is squeezed to a line. It does so even if another grid has an answer.
- `check` doesn't count the base's border or a trim's cuts as seams, nor two grids that meet only at
  a corner. Shifts are rounded, so between nodes a jump can be up to 3 micrometers more than it says.
- `check` rounds a jump's length up to a micrometer, so one that's over the tolerance prints as over.
- If one grid in an insert's text doesn't fit, none is inserted. An insert never replaces a grid.
- In a trimmed file, a grid only has to nest within the district, and one that's wholly outside it
  can't be inserted.
- A trim's district has to share an area with the file. Trimming again keeps what the two districts
  have in common.
- `insert` and `trim` keep the byte order, and `build` writes little-endian unless it's told otherwise.
- `build` and `trim` replace an existing output, but never their own input.
