# Notes

## Rules that must always hold
1. A surface is called closed only when every edge belongs to exactly two triangles running in
   opposite directions.
2. Every edge that still prevents printing is reported.
3. Holes above the chosen size stay open.
4. A truncated file yields all its complete triangles, and is reported as truncated.
5. A closed solid comes out facing outward, and an enclosed cavity stays hollow.
6. Mending doesn't reshape my model: no corner moves further than the tolerance, and a sound model
   keeps its triangles.
7. My original file is never changed, and the repaired one is never left half written.
8. A file is never called ready when enough to hold a triangle was ignored, unless that was all
   zeros.
9. Which repeats are dropped from a part doesn't depend on parts that share no edge with it.
10. Filling a hole never turns a cavity into a solid.
11. Trimming never drops a face that parts solid from air, so it opens no hole and fills no cavity.
12. Nothing wider than SIZE is trimmed but inner walls, and the report counts every triangle that's
    dropped.
13. A model that's ready to print without `--trim` comes out exactly the same with it.
14. With `--hold`, a model that isn't ready to print is saved nowhere but in FOLDER.
15. `--hold` changes nothing in how a model is mended or judged.
16. A part that's wider than SIZE isn't trimmed away because its edges only nearly match.
17. If no face was inside out, and the patches just put back what was lost, the solids and cavities
    are those of the whole model.
18. Trimming keeps a whole part that stands in a cavity.

## Other rules
- A hole's size is the greatest distance between two corners of its rim. STL has no units, so the
  default limits are the same numbers whatever the model's units are.
- Stored normals are ignored, and written afresh from the order of the corners. The header and each
  triangle's attribute bytes are kept. A coordinate of -0 is written as 0.
- A triangle is dropped if it has a coordinate that isn't finite, has two corners in one place, or
  repeats an earlier one. One whose three different corners lie in a line is kept.
- Of two triangles that lie back to back, the later is dropped, unless their group would still have
  an edge with more than two triangles. Then all such pairs in that group stay, as they may be walls
  of touching parts. A group is all the triangles that are linked by shared edges, even crowded ones.
- Only an edge with exactly two triangles connects them. So parts that share just a corner or a
  crowded edge are separate surfaces, and a crowded edge keeps all of them from being closed.
- An open surface is turned outward only if it mostly surrounds a space, as a box with no lid does.
  Scattered holes and crowded edges don't prevent that. Any other, such as a tube with two ends or a
  sheet, faces the way that most of its area already did.
- An empty model, or one with a closed surface of no thickness, isn't ready to print.
- A part that's buried wholly inside another is taken for a cavity whose faces were inside out, and
  the report says so.
- An insert that has the same triangles as the cavity that it fills is dropped as repeats.
- A cavity has to lie wholly within solids, which may be several that overlap or abut. A surface
  that pokes out of them, or lies flush with an outer wall, is an overlapping solid, even if the
  file had it facing inward. Walls count as flush if they're no further apart than a few times the
  rounding of the file's numbers.
- A closed surface also counts as enclosed if most of its area is inside a solid, and it leaves only
  through that solid's holes, crossing none of its faces. A hole is taken to have a lid from its rim
  to its center. The area leaves out patches, is measured to within some 0.5%, and just half isn't
  most. A surface that stays open itself has also to lie within the solid's bounding box, or it
  becomes a solid.
- Rule 10 doesn't cover a surface that only seemed a cavity because of a hole. Three nested surfaces
  that all face outward are solid, solid and cavity while the outermost has a hole. Once that's
  filled they're solid, cavity and solid, as in any sound model. A peg through a hole in a cavity's
  wall seems to be buried, and is a solid once that's filled.
- The file decides whether a surface within solids is a cavity if it touches another, or its
  container isn't closed, or it lies where a solid and a cavity overlap. It then keeps the direction
  that it had, unless all of those around it were inside out. It also decides between a cavity that
  reaches from one solid into another and a peg, so a peg that alone is inside out is left hollow.
- A surface with no inside contains nothing. So a cavity becomes a solid if its solid has come apart
  into halves, or is a tube whose patches would both cross the cavity. Those are made.
- Solids that overlap aren't merged, and a cavity isn't cut out of each one. What's printed where
  they overlap is up to the slicer.
- A patch adds no corner, and uses no existing edge but its rim's. If that can't be done, or the rim
  crosses itself, the hole is reported as tangled. It takes the attribute bytes of its surface's
  first triangle.
- A hole stays open if its patch would make a cavity cross or touch the solid around it, whichever
  of the two has the hole. Its line ends "left open, a patch would breach a cavity", unless it stays
  open for another reason. If two patches would cross only each other, the first is made.
- What's a cavity is judged for that with only those patches in place that meet no other surface. A
  patch that crosses another solid is made. A patch may also cross a cavity that spans several
  solids, if that stays buried. A surface that has no inside without its patch counts as a cavity if
  it lies in the solid, and faces the other way.
- Once such patches are made, an enclosed surface keeps the role that it had without them if the
  file has it facing that way. If not, it's judged as in the whole model, unless that model would
  have the surface, or one around it or directly within it, turned. So a cavity that alone is inside
  out, and that a patch crosses or makes cross another part, is taken for a peg.
- A crack with no width, where one edge meets several shorter ones, is a hole as long as the crack.
  It's closed with triangles that have no area.
- The outline of a flat scrap isn't a hole. Nor is a gap whose rim runs along a crowded edge.
- Two rims that lie one inside the other in one plane, as at the missing end of a pipe, both stay
  open, since a patch would cover the bore. So does a hole with a loose scrap lying in it. So do two
  rims that match to within some 2% of their width, as where a pocket isn't joined to its block.
  But a hole in the face of a mask or a terrain makes no ring with that surface's open border.
- Two small rims that face each other, and aren't in one plane, are filled separately.
- A seam all the way around a part isn't stitched. If its corners don't match, the part is a
  separate surface, and both rims stay open. So does the hole around one triangle that has lost its
  three neighbors.
- A corner that's joined by the tolerance moves to the one that comes first in the file.
- If a file is longer than its count says, and the count is 0 or the extra bytes are a whole number
  of triangles, the count is taken to be wrong and they're read. Otherwise they're ignored, as the
  second of two files that were joined end to end is. The report says which happened.
- Text after the last triangle is read as triangles if its length fits that rule. A text STL file
  with a zero byte in it is read as a truncated binary file.
- A file that ends within its first 84 bytes is refused as truncated, and nothing is written.

### With `--trim`
- A group in which every triangle has another back to back with it first loses the later ones, as
  repeats. Any other group keeps its back-to-back pairs, even once its scraps are gone.
- A scrap is a surface with no inside that still has an open edge once small holes are filled, or
  has air on both sides. One is dropped if no two of its corners are further apart than SIZE, and a
  hole that it kept open is then filled by the usual rules.
- Scraps count as one if any edge of one matches an edge of the other, or nearly does: each end is
  no further from its match than a tenth of the shorter edge's length. No corner moves for that.
- A block's wall with a hole that stays open is listed as a scrap, but kept, by rule 11. A block
  that has lost its whole top can't be told from a fence on the block below, and is dropped if it's
  no wider than SIZE.
- Whether a surface has air on both sides is judged as if the other scraps were gone, even those
  that are kept. A surface that they'd leave with an open edge is a scrap too, if it has no inside.
- A scrap's line ends "kept, it may be the wall of a solid" if it's small enough, but other surfaces
  end against clearly more of its border than is open, or it's attached, bent and lacks less than a
  fifth of its area, or its patch would breach a cavity. That's decided once the scraps around it
  are gone, and not for one that lies flush on a wall, or that would part nothing with its holes
  filled.
- A room is a space that one group closes off. Inner walls are dropped only from a group that has no
  open edge left once scraps are dropped and holes are filled.
- Around a group is air, unless it's buried in another solid. That's decided as it is for a cavity.
  Where the file decides, the group's single outer walls say which way it faces, if it has any.
- A room is solid if it borders that air, or lies behind a double wall from a solid room of its
  group. Any other room that borders solid is a cavity, and within it these rules start again.
- In a buried group, a part that stands in a cavity is solid if only double walls join it to the
  solid around, and those are inner walls. It needs a single wall toward the cavity's air, so a core
  that fills its cavity is left hollow, even if another cavity abuts that one.
- A part whose sides lie flush with its cavity's is merged too, and both sets of sides stay.
- A double wall is two flush layers with the same outline, however each is cut into triangles, and
  whichever way each faces. Outlines are the same only if they have the same corners.
- A layer that repeats the other exactly isn't half of a double wall. It's a repeat, as it is
  without `--trim`, so a model that was exported twice keeps its cavities. An inside-out block is
  thus left hollow if others with the same cuts are all around it.
- A wall with a solid room on each side is dropped, whatever its size, with both layers if it's
  double. A double wall between solid and air keeps both.
- Parts that overlap, share only an edge, or touch by faces with different outlines aren't merged.
  Where overlapping parts share a wall's edges, the blocks that they're joined to may stay unmerged.
- The counts of dropped triangles are of the file's own. A hole in a dropped wall or scrap isn't
  listed, and "Turned" counts only triangles that are written.
- Scraps are listed in the order of their first triangles in the file, each at the middle of its
  bounding box.
- If part of the model may be missing, the run is as without `--trim`, but for a second line that
  says so.

### With `--hold`
- A model is held if the run would exit with 1, even a closed one of which part may be missing. It
  gets INPUT's file name as that was given, and replaces an older file of that name in FOLDER.
- If the held file would be INPUT, as when `held/cup.stl` is run again with `--hold held` and still
  isn't ready, nothing is written, and the exit code is 2.
- The same goes if it would be OUTPUT, as with `inbox/cup.stl queue/cup.stl --hold queue`. A ready
  model is saved as usual in both cases.
- INPUT and OUTPUT may not lie behind a symbolic link that's inside FOLDER and leads out of it, as
  with `--hold .` where `queue` is a link. That run fails with 2 or 3 and writes nothing, even if
  the model is ready. The limits in package.stet aren't to be widened for it.
- An OUTPUT that is INPUT is refused even if the model would be held. Whether OUTPUT could have been
  written isn't tested then. If OUTPUT is a link to a held file that doesn't exist yet, that goes
  unnoticed, and the model is held.
- A symbolic link of the held file's name isn't followed, since it could lead out of FOLDER. The run
  fails with exit code 3.
- The "Held back as" line shows U+FFFD for a control character, a direction mark or a byte that
  isn't UTF-8, so that a file's name can't add lines to the report. The file keeps its exact name.
- An empty FOLDER is a wrong option. So is `-`, as it is for INPUT and OUTPUT.
