# Notes

## Open questions about the spec
- **Does rule 10 cover a surface that only seemed a cavity while a solid was open?** Take three
  nested surfaces that all face outward, with a hole in the outermost. While it's open, the file
  decides, so they're solid, solid and cavity. Once it's filled, they're solid, cavity and solid, as
  in any sound model. That's kept, since rule 5 needs it for a cavity that's inside out.
- **Should a cavity whose own hole stays open be enclosed when it bulges through its solid's?** The
  rule is for closed surfaces. So this one still becomes a solid if it reaches out of the solid's
  bounding box, which depends on how the model is rotated.

## Rules that must always hold
1. A surface is called closed only when every edge belongs to exactly two triangles running in
   opposite directions.
2. Every edge that still prevents printing is reported.
3. Holes above the chosen size stay open.
4. A truncated file yields all its complete triangles, and is reported as truncated.
5. A closed solid comes out facing outward, and an enclosed cavity stays hollow.
6. Mending doesn't reshape my model: no corner moves further than the tolerance, and a sound model
   keeps its triangles.
7. My original file is never changed, and the repaired one is never left half written.
8. A file is never called ready when enough to hold a triangle was ignored, unless that was all
   zeros.
9. Which repeats are dropped from a part doesn't depend on parts that share no edge with it.
10. Filling a hole never turns a cavity into a solid.

## Other rules
- A hole's size is the greatest distance between two corners of its rim. STL has no units, so the
  default limits are the same numbers whatever the model's units are.
- Stored normals are ignored, and written afresh from the order of the corners. The header and each
  triangle's attribute bytes are kept. A coordinate of -0 is written as 0.
- A triangle is dropped if it has a coordinate that isn't finite, has two corners in one place, or
  repeats an earlier one. One whose three different corners lie in a line is kept.
- Of two triangles that lie back to back, the later is dropped, unless their group would still have
  an edge with more than two triangles. Then all such pairs in that group stay, as they may be walls
  of touching parts. A group is all the triangles that are linked by shared edges, even crowded ones.
- Only an edge with exactly two triangles connects them. So parts that share just a corner or a
  crowded edge are separate surfaces, and a crowded edge keeps all of them from being closed.
- An open surface is turned outward only if it mostly surrounds a space, as a box with no lid does.
  Scattered holes and crowded edges don't prevent that. Any other, such as a tube with two ends or a
  sheet, faces the way that most of its area already did.
- An empty model, or one with a closed surface of no thickness, isn't ready to print.
- A part that's buried wholly inside another is taken for a cavity whose faces were inside out, and
  the report says so.
- An insert that has the same triangles as the cavity that it fills is dropped as repeats.
- A cavity has to lie wholly within solids, which may be several that overlap or abut. A surface
  that pokes out of them, or lies flush with an outer wall, is an overlapping solid, even if the
  file had it facing inward. Walls count as flush if they're no further apart than a few times the
  rounding of the file's numbers.
- A closed surface also counts as enclosed if most of its area is inside a solid, and it leaves only
  through that solid's holes, crossing none of its faces. A hole is taken to have a lid from its rim
  to its center. The area leaves out patches, is measured to within some 0.5%, and just half isn't
  most. A surface that stays open itself has also to lie within the solid's bounding box.
- The file decides whether a surface within solids is a cavity if it touches another, or its
  container isn't closed, or it lies where a solid and a cavity overlap. It then keeps the direction
  that it had, unless all of those around it were inside out. It also decides between a cavity that
  reaches from one solid into another and a peg, so a peg that alone is inside out is left hollow.
- A surface with no inside contains nothing. So a cavity becomes a solid if its solid has come apart
  into halves, or is a tube whose patches would both cross the cavity. Those are made.
- Solids that overlap aren't merged, and a cavity isn't cut out of each one. What's printed where
  they overlap is up to the slicer.
- A patch adds no corner, and uses no existing edge but its rim's. If that can't be done, or the rim
  crosses itself, the hole is reported as tangled. It takes the attribute bytes of its surface's
  first triangle.
- A hole stays open if its patch would make a cavity cross or touch the solid around it, whichever
  of the two has the hole. Its line ends "left open, a patch would breach a cavity", unless it stays
  open for another reason. If two patches would cross only each other, the first is made.
- What's a cavity is judged for that with only those patches in place that meet no other surface. A
  patch that crosses another solid is made, and a cavity that it crosses stays one. A patch may also
  cross a cavity that spans several solids, if that stays buried. A surface that has no inside
  without its patch counts as a cavity if it lies in the solid, and faces the other way.
- A crack with no width, where one edge meets several shorter ones, is a hole as long as the crack.
  It's closed with triangles that have no area.
- The outline of a flat scrap isn't a hole. Nor is a gap whose rim runs along a crowded edge.
- Two rims that lie one inside the other in one plane, as at the missing end of a pipe, both stay
  open, since a patch would cover the bore. So does a hole with a loose scrap lying in it. So do two
  rims that match to within some 2% of their width, as where a pocket isn't joined to its block.
  But a hole in the face of a mask or a terrain makes no ring with that surface's open border.
- Two small rims that face each other, and aren't in one plane, are filled separately.
- A seam all the way around a part isn't stitched. If its corners don't match, the part is a
  separate surface, and both rims stay open. So does the hole around one triangle that has lost its
  three neighbors.
- A corner that's joined by the tolerance moves to the one that comes first in the file.
- If a file is longer than its count says, and the count is 0 or the extra bytes are a whole number
  of triangles, the count is taken to be wrong and they're read. Otherwise they're ignored, as the
  second of two files that were joined end to end is. The report says which happened.
- Text after the last triangle is read as triangles if its length fits that rule. A text STL file
  with a zero byte in it is read as a truncated binary file.
- A file that ends within its first 84 bytes is refused as truncated, and nothing is written.
