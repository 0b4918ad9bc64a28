# Notes

## Rules that must always hold
1. A surface is called closed only when every edge belongs to exactly two triangles running in
   opposite directions. Every edge that still prevents printing is reported.
2. Holes above the chosen size stay open.
3. A truncated file yields all its complete triangles, and is reported as truncated. A file is never
   called ready when enough to hold a triangle was ignored, unless that was all zeros. The
   exceptions are in README.md's limits, under "Unfinished files".
4. A closed solid comes out facing outward, and an enclosed cavity stays hollow. Filling a hole
   never turns a cavity into a solid. If no face was inside out, and the patches just put back what
   was lost, the solids and cavities are those of the whole model. The exceptions are under "Solids
   and cavities", both in README.md's limits and below.
5. Mending doesn't reshape my model: no corner moves further than the tolerance, and a sound model
   keeps its triangles.
6. My original file is never changed, and the repaired one is never left half written.
7. Which repeats are dropped from a part doesn't depend on parts that share no edge with it.
8. Trimming never drops a face that parts solid from air. So it opens no hole, fills no cavity, and
   keeps a whole part that stands in a cavity. The exceptions are in README.md's limits, under "What
   `--trim` can lose".
9. Nothing wider than SIZE is trimmed but inner walls, not even a part whose edges only nearly
   match. The exception is the first limit under that same heading. The report counts every triangle
   that's dropped.
10. A model that's ready to print without `--trim` comes out exactly the same with it.
11. With `--hold`, a model that isn't ready to print is saved nowhere but in FOLDER. The option
    changes nothing in how a model is mended or judged.

## Other rules
### Reading and writing
- If a file is longer than its count says, and the count is 0 or the extra bytes are a whole number
  of triangles, the count is taken to be wrong and they're read, even if they're text. Otherwise
  they're ignored, as the second of two files that were joined end to end is. The report says which
  happened.
- A file that ends within its first 84 bytes is refused as truncated, and nothing is written.
- Stored normals are ignored, and written afresh from the order of the corners. A coordinate of -0
  is written as 0.

### Joining triangles
- A triangle is dropped if it has a coordinate that isn't finite, has two corners in one place, or
  repeats an earlier one. One whose three different corners lie in a line is kept.
- Of two triangles that lie back to back, the later is dropped, unless their group would still have
  a crowded edge. Then all such pairs in that group stay, as they may be walls of touching parts.
- A corner that's joined by the tolerance moves to the one that comes first in the file.

### Holes
- A patch uses no existing edge but its rim's. If that can't be done, or the rim crosses itself, the
  hole is reported as tangled. A patch takes the attribute bytes of its surface's first triangle.
- A crack with no width, where one edge meets several shorter ones, is a hole as long as the crack.
  It's closed with triangles that have no area.
- The outline of a flat scrap isn't a hole. Nor is a gap whose rim runs along a crowded edge.
- Two rims that lie one inside the other in one plane, as at the missing end of a pipe, both stay
  open, since a patch would cover the bore. So does a hole with a loose scrap lying in it. So do two
  rims that match to within some 2% of their width, as where a pocket isn't joined to its block.
  But a hole in the face of a mask or a terrain makes no ring with that surface's open border.
- Where the corners don't match all the way around a part, it's a separate surface, and both rims
  stay open. So does the hole around one triangle that has lost its three neighbors.
- A hole stays open if its patch would breach a cavity, whether the hole is the cavity's or its
  solid's. Its line ends "left open, a patch would breach a cavity", unless it stays open for
  another reason. If two patches would cross only each other, the first is made.
- What's a cavity is judged for that with only those patches in place that meet no other surface. A
  patch that crosses another solid is made. A patch may also cross a cavity that spans several
  solids, if that stays buried. A surface that has no inside without its patch counts as a cavity if
  it lies in the solid, and faces the other way.

### Solids and cavities
- An open surface is turned outward only if it has an inside. Scattered holes and crowded edges
  don't prevent that. Any other, such as a tube with two ends or a sheet, faces the way that most of
  its area already did. A closed surface of no thickness has no inside.
- A surface with no inside contains nothing. So a cavity becomes a solid if its solid has come apart
  into halves, or is a tube whose patches would both cross the cavity. Those are made.
- A cavity has to lie wholly within solids, which may be several that overlap or abut. A surface
  that pokes out of them, or lies flush with an outer wall, is an overlapping solid, even if the
  file had it facing inward. Walls count as flush if they're no further apart than a few times the
  rounding of the file's numbers.
- Solids that overlap aren't merged, and a cavity isn't cut out of each one. What's printed where
  they overlap is up to the slicer.
- A closed surface also counts as enclosed if most of its area is inside a solid, and it leaves only
  through that solid's holes, crossing none of its faces. A hole is taken to have a lid from its rim
  to its center. The area leaves out patches, is measured to within some 0.5%, and just half isn't
  most. A surface that stays open itself has also to lie within the solid's bounding box, or it
  becomes a solid.
- The file decides whether a surface within solids is a cavity if it touches another, or its
  container isn't closed, or it lies where a solid and a cavity overlap. It then keeps the direction
  that it had, unless all of those around it were inside out. It also decides between a cavity that
  reaches from one solid into another and a peg.
- Rule 4 doesn't cover a surface that only seemed a cavity because of a hole. Three nested surfaces
  that all face outward are solid, solid and cavity while the outermost has a hole. Once that's
  filled they're solid, cavity and solid, as in any sound model. A peg through a hole in a cavity's
  wall seems to be buried, and is a solid once that's filled.
- Once patches that meet other surfaces are made, an enclosed surface keeps the role that it had
  without them if the file has it facing that way. If not, it's judged as in the whole model, unless
  that model would have the surface, or one around it or directly within it, turned. So a cavity
  that alone is inside out, and that a patch crosses or makes cross another part, is taken for a
  peg.

### Scraps, with `--trim`
- A group in which every triangle has another back to back with it first loses the later ones, as
  repeats. Any other group keeps its back-to-back pairs, even once its scraps are gone.
- An open edge makes a surface a scrap only if it's still open once small holes are filled. A hole
  that a dropped scrap kept open is then filled by the usual rules.
- One edge that matches, or nearly does, is enough for two scraps to count as one. No corner moves
  for that.
- Whether a surface has air on both sides is judged as if the other scraps were gone, even those
  that are kept. A surface that they'd leave with an open edge is a scrap too, if it has no inside.
- A scrap's line ends "kept, it may be the wall of a solid" if it's small enough, but other surfaces
  end against clearly more of its border than is open, or it's attached, bent and lacks less than a
  fifth of its area, or its patch would breach a cavity. That's decided once the scraps around it
  are gone, and not for one that lies flush on a wall, or that would part nothing with its holes
  filled.
- Scraps are listed in the order of their first triangles in the file, each at the middle of its
  bounding box.

### Inner walls, with `--trim`
- Whether a group has an open edge, and so keeps its inner walls, is judged once scraps are dropped
  and holes are filled.
- Around a group is air, unless it's buried in another solid. That's decided as it is for a cavity.
  Where the file decides, the group's single outer walls say which way it faces, if it has any.
- A room is solid if it borders that air, or lies behind a double wall from a solid room of its
  group. Any other room that borders solid is a cavity, and within it these rules start again.
- In a buried group, a part that stands in a cavity is solid if only double walls join it to the
  solid around, and those are inner walls. It needs a single wall toward the cavity's air, so a core
  that fills its cavity is left hollow, even if another cavity abuts that one.
- A part whose sides lie flush with its cavity's is merged too, and both sets of sides stay.
- The layers of a double wall have the same outline, however each is cut into triangles, and
  whichever way each faces. Outlines are the same only if they have the same corners.
- A layer that repeats the other exactly is dropped as a repeat, so a model that was exported twice
  keeps its cavities. An inside-out block is thus left hollow if others with the same cuts are all
  around it.
- An inner wall that's double loses both layers. A double wall between solid and air keeps both.

### The report, with `--trim`
- The counts of dropped triangles are of the file's own. A hole in a dropped wall or scrap isn't
  listed, and "Turned" counts only triangles that are written.
- If part of the model may be missing, the report is as without `--trim`, but for a second line that
  says so.

### With `--hold`
- The held file gets INPUT's file name as that was given.
- A model that's ready is saved as OUTPUT even if its held file would have been INPUT or OUTPUT, as
  with `held/cup.stl out.stl --hold held` or `inbox/cup.stl queue/cup.stl --hold queue`.
- An OUTPUT that is INPUT is refused even if the model would be held. Whether OUTPUT could have been
  written isn't tested then.
- A symbolic link of the held file's name isn't followed, since it could lead out of FOLDER. The run
  fails with exit code 3.
- The "Held back as" line shows U+FFFD for a control character, a direction mark or a byte that
  isn't UTF-8, so that a file's name can't add lines to the report. The file keeps its exact name.
- An empty FOLDER is a wrong option. So is `-`, as it is for INPUT and OUTPUT.
