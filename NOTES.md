# Notes

## Open questions about the spec
- **How small is "small", and how flat is "nearly flat"?** A hole's size is the greatest distance
  between two corners of its rim, and the default limit is 5. STL has no units, so that's 5 mm for a
  model in millimetres. The rim may stray from its plane by a tenth of that size. Both are options.
- **Is every enclosed surface a cavity?** A part that a student buried wholly inside another looks
  just like a cavity whose faces are inside out. It's taken for a cavity, and the report says so.
- **Is a surface that reaches from one solid into another a cavity, or a peg?** Their shapes are the
  same, so the file decides, as below. A peg that's the only part to be inside out is left hollow.
- **What if the file is longer than its count says?** If the count is 0, or the extra bytes are a
  whole number of triangles, the count is taken to be wrong and they're read. Otherwise they're
  ignored. The report says which happened.

## Rules that must always hold
1. A surface is called closed only when every edge belongs to exactly two triangles running in
   opposite directions.
2. Every edge that still prevents printing is reported.
3. Holes above the chosen size stay open.
4. A truncated file yields all its complete triangles, and is reported as truncated.
5. A closed solid comes out facing outward, and an enclosed cavity stays hollow.
6. Mending doesn't reshape my model: no corner moves further than the tolerance, and a sound model
   keeps its triangles.
7. My original file is never changed, and the repaired one is never left half written.

## Other rules
- Stored normals are ignored, and written afresh from the order of the corners. The header and each
  triangle's attribute bytes are kept. A coordinate of -0 is written as 0.
- A triangle is dropped if it has a coordinate that isn't finite, has two corners in one place, or
  repeats an earlier one. One whose three different corners lie in a line is kept.
- Of two triangles that lie back to back, the later is dropped, unless the model would still have an
  edge with more than two triangles. Then all such pairs stay, as they may be walls of touching parts.
- Only an edge with exactly two triangles connects them. So parts that share just a corner or a
  crowded edge are separate surfaces, and a crowded edge keeps all of them from being closed.
- An open surface is turned outward only if it mostly surrounds a space, as a box with no lid does.
  Any other, such as a tube or a sheet, faces the way that most of its area already did.
- An empty model, or one with a closed surface of no thickness, isn't ready to print.
- A cavity has to lie wholly within solids, which may be several that overlap or abut. A surface
  that pokes out of them, or lies flush with an outer wall, is an overlapping solid, even if the
  file had it facing inward. Walls count as flush if they're no further apart than a few times the
  rounding of the file's numbers.
- The file decides whether a surface within solids is a cavity if it touches another, or its
  container isn't closed, or it lies where a solid and a cavity overlap. It then keeps the direction
  that it had, unless all of those around it were inside out. A surface with no inside contains
  nothing.
- Solids that overlap aren't merged, and a cavity isn't cut out of each one. What's printed where
  they overlap is up to the slicer.
- A patch adds no corner, and uses no existing edge but its rim's. If that can't be done, or the rim
  crosses itself, the hole is reported as tangled. It takes the attribute bytes of its surface's
  first triangle.
- A crack with no width, where one edge meets several shorter ones, is a hole as long as the crack.
  It's closed with triangles that have no area.
- The outline of a flat scrap isn't a hole. Nor is a gap whose rim runs along a crowded edge.
- Two rims that lie one inside the other in one plane, as at the missing end of a pipe, both stay
  open, since a patch would cover the bore. So does a hole with a loose scrap lying in it. So do two
  rims that match to within some 2% of their width, as where a pocket isn't joined to its block.
  But a hole in the face of a mask or a terrain makes no ring with that surface's open border.
- A corner that's joined by the tolerance moves to the one that comes first in the file.
- A file that ends within its first 84 bytes is refused as truncated, and nothing is written.
