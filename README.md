# Printable Mesh Mender

This command repairs a model for 3D printing. A binary STL file lists separate triangles, without
saying how they connect, and a student's model often has gaps or faces that point the wrong way. The
command joins matching corners, turns inside-out faces around, keeps enclosed hollows hollow and
fills small, nearly flat holes. Then it writes a repaired file, and lists the edges that still
prevent printing. It never changes the original.

## A first run
Build the program, and give it a model and a name for the repaired file. This sample is a box that
lacks half of its top.

    stet build -o mesh-mender
    ./mesh-mender samples/open-box.stl repaired.stl

The hole is too large to be filled unasked, so the program prints this report and exits with 1:

    Read 11 triangles.
    Holes:
      28.285 wide at (13.333, 6.667, 20), 3 edges: left open, too large
    Surfaces:
      solid, not closed, 11 triangles
    Edges that prevent printing:
      (0, 0, 20) to (20, 20, 20): open
      (20, 0, 20) to (0, 0, 20): open
      (20, 20, 20) to (20, 0, 20): open
    Wrote 11 triangles. Not ready to print: 3 bad edges.

Allow a larger hole, and the report ends with "Wrote 12 triangles. Ready to print."

    ./mesh-mender samples/open-box.stl repaired.stl --max-hole 30

## Terms
- A **face** is a triangle. It's **inside out** if its front points into the material.
- An edge is **open** if it has just one triangle, and **crowded** if it has more than two. It's
  **bad**, and prevents printing, unless exactly two run along it, in opposite directions.
- A **surface** is a set of triangles that are connected by edges with exactly two triangles. So
  parts that share just a corner or a crowded edge are separate surfaces. A surface is **closed** if
  it has no bad edge.
- A **group** is all the triangles that are linked by shared edges, even crowded ones. Two stacked
  blocks are one group of several surfaces.
- A surface **has an inside** if it mostly surrounds a space, as a box does even with no lid. It's
  then a **solid**, which has material in it, or a **cavity**, which is a hollow within a solid.
- A **hole** is a gap in a surface, and its **rim** is the loop of open edges around it. A **patch**
  is the triangles that fill it. A patch would **breach** a cavity if it made the cavity cross or
  touch the solid around it.
- A model is **ready to print** if no part of it may be missing from the file, it isn't empty, and
  every surface is closed and has an inside. The limits below say where such a model can still have
  the wrong shape.

## Options and exit codes
The command is `mesh-mender INPUT OUTPUT`, with any of these options. Sizes are in the model's own
units.

| Option | Default | Meaning |
|-|-|-|
| `--max-hole SIZE` | 5 | Fill a hole only if no two corners of its rim are further apart than this. |
| `--max-warp SHARE` | 0.1 | Fill it only if the rim strays from its plane by at most this share of its size. |
| `--tolerance DISTANCE` | 0.001 | Join corners on open edges that are this close, before looking for holes. 0 joins only exact matches. |
| `--trim SIZE` | off | Drop the walls between touching parts, and stray pieces up to this wide. See Trimming. |
| `--hold FOLDER` | off | Save a model that isn't ready in this folder, instead of as OUTPUT. See Holding back. |

| Exit code | Meaning |
|-|-|
| 0 | The repaired file is ready to print. |
| 1 | It was written, but it isn't ready to print, or part of the input may be missing: it was truncated, or 50 or more bytes were ignored that weren't all zero. With `--hold`, it was written in FOLDER. |
| 2 | Nothing was written. An option was wrong, INPUT was unreadable or a text file, OUTPUT was INPUT, or the file in FOLDER would have been one of those two. |
| 3 | The repaired file or the report couldn't be written. |

NOTES.md has the finer rules.

## Trimming
`--trim SIZE` drops two kinds of surface that prevent printing.

- A **scrap** is a surface with no inside that has an open edge or air on both sides. It may be a
  stray triangle, a **fin** that sticks out from a part, or a **film** across an opening. It's
  dropped if no two of its corners are further apart than SIZE.
- An **inner wall** has solid on both sides, as between two stacked blocks, or under a part that
  stands in a cavity. It's dropped whatever its size, once its group has no open edge.

A wall is **double** if it has two flush layers, as where each block brings its own, and otherwise
**single**. A **room** is a space that one group closes off. This sample is two stacked blocks and a
fin:

    ./mesh-mender samples/stacked-blocks.stl repaired.stl --trim 5

The blocks become one box:

    Read 25 triangles.
    Dropped 4 triangles of inner walls.
    Scraps:
      3 wide at (41.5, 39, 43.5), 1 triangle: dropped
    Surfaces:
      solid, closed, 20 triangles
    Wrote 20 triangles. Ready to print.

Scraps count as one if their edges match or nearly do, so a large part whose triangles don't quite
meet is "kept, too large". A scrap that's "kept, it may be the wall of a solid" is small enough, but
looks like a block's wall with a hole in it. Nothing is trimmed if part of the input may be missing.

## Holding back
`--hold FOLDER` keeps a model that isn't ready away from the printer. A run that exits with 1 then
saves the repaired model in FOLDER, under INPUT's file name. That's the **held file**, and it
replaces an older one of that name. OUTPUT isn't made, and an older OUTPUT stays as it was.

    mkdir -p held
    ./mesh-mender samples/open-box.stl repaired.stl --hold held

The report ends:

    Held back as held/open-box.stl
    Wrote 11 triangles. Not ready to print: 3 bad edges.

A ready model is saved as OUTPUT, and FOLDER isn't touched. FOLDER is never made, so if it's missing
when a model has to be held, the exit code is 3.

## Limits
### A wrong shape can be called ready
Each of these can end in "Ready to print.", so `--hold` doesn't catch it.

**What isn't checked**
- The program doesn't check wall thickness, or whether faces cut through each other, though a hole
  stays open if its patch would breach a cavity.
- STL has no units, and the defaults are meant for millimetres. A model in metres can lose its
  detail.

**Solids and cavities**
- A part that's buried wholly inside another is taken for a cavity, and the report lists it as one.
  So a part that's there twice, once very slightly larger, becomes a thin shell.
- A core that has the same triangles as the cavity that it fills is dropped as repeats, and the
  cavity is left hollow.
- A peg across two solids is left hollow if it alone is inside out.
- A cavity that crosses its solid's faces, or whose solid is too broken to have an inside, becomes a
  solid. So does a pocket that's modelled as an inward box, flush with an outer wall.
- A sound cavity becomes a solid if only the surface around it is inside out, and it touches a part
  or another cavity. A part in it then becomes a cavity.
- An open cavity that bulges through a hole can become a solid.
- A peg or a cavity that passes through a filled hole can come out as its opposite, if it or the
  solid around it is inside out. So even in a model that's wholly inside out, such a peg can become
  a socket, and a small cavity in its place a solid.

**Holes**
- Two small rims that face each other, and aren't in one plane, are filled separately. That can part
  a rod or seal a bore.
- A patch can cut through its own part's thin wall, as at the top of a dome.
- A small, bent scrap has its outline filled as a hole. It's kept as a speck of solid or a tiny
  cavity, even with `--trim`.

**Unfinished files**
- An unfinished file passes as whole if it breaks off just between two parts, and either its count
  is 0 or zeros make up the rest of its length.
- A truncated model is saved with its count put right, so mending that file again can call it ready.

**What `--trim` can lose**
- Two edges nearly match only if each end is no further from its match than a tenth of the shorter
  edge's length. A part whose pieces miss by more can be dropped piece by piece, however large it
  is.
- A block that's too broken to have an inside can pass for a scrap. So can one that has lost its
  whole top, since it can't be told from a fence on the block below.
- A cup with a film across its mouth is filled in. So is a pocket under a lid, if the lid's
  underside lacks its faces over the pocket.
- A core of several blocks that fills a cavity is left hollow, as one of a single block is.
- A room that single walls shut off on every side is left hollow. A wall counts as single if one
  layer repeats the other exactly, or its whole group was exported with both sides.
- A part in a cavity can be dropped if its floor is a single wall, since it then has the shape of a
  film. That's so if the cavity lacks the floor under it, or if one of the two is inside out and
  they have the same triangles there.

### Other limits
**What isn't mended**
- A seam all around a part isn't stitched.
- `--trim` doesn't merge parts that overlap, share only an edge, or touch by faces with different
  outlines. Where they overlap at the edges of walls, all the blocks that they're joined to may stay
  unmerged.

**Text**
- Text after the last triangle can be read as triangles. A text STL file that has a zero byte is
  read as a truncated binary file.

**Held files**
- Two inputs of the same file name are held as one file, so the later replaces the earlier.
- If OUTPUT is a link to a held file that doesn't exist yet, the model is held, and OUTPUT then
  leads to it.
- INPUT and OUTPUT can't be reached through a symbolic link that's inside FOLDER and leads out of
  it, as `--hold .` could have it. The run exits with 2 or 3 and writes nothing, even if the model
  is ready. That comes of the access limits in package.stet, which aren't to be widened for it.

**Speed**
- A million triangles take about 3 seconds and 350 MB.
- A model of 40,000 slanting rods that start at one point takes about 2 seconds, or 10 if each rod
  is open there.
- With `--trim`, 50,000 blocks take 5 to 15 seconds, and a million loose triangles about 30.
- Thousands of long, slanting slivers around a cavity, of bubbles across a hole, or of parts that
  are buried in one another can take half a minute or more.

## What's proved
The proofs cover every input, for runs that don't crash. Where they speak of distances or finite
numbers, they take it on trust that a corner's bytes are turned into the right coordinates.

**Closed surfaces and bad edges**
- Each written triangle is in exactly one surface, and no surface is empty. That the surfaces are
  the connected groups of triangles is only tested.
- The report has a line for each surface. It says "closed" exactly when each of the surface's edges
  belongs to just two of the written triangles, running in opposite directions.
- The list of bad edges has every edge that breaks that rule, and no other. The report has a line
  for each, whose wording is only tested.

**The verdict**
- The report ends with "Ready to print." exactly when no part of the input may be missing, the model
  isn't empty, and every surface is closed and was judged to have an inside. That judgment is only
  tested.
- Part of the input may be missing exactly when it's truncated, or when 50 or more bytes follow the
  triangles that were read, and aren't all zero. Such a file never exits with 0.
- Once the options are accepted, the exit code is 0 or 1 only if the file was saved and the whole
  report printed. It's then 0 exactly when the report ends with "Ready to print."

**Truncated files**

A file counts as truncated if it's shorter than its count says, or if its count is 0 and it ends
partway through a triangle. One that was cut short in any other way may pass as whole.
- A truncated file never exits with 0. If it exits with 1, the report says that it's truncated.
- Every complete triangle of a truncated file is read, bit for bit, and a file of the right length
  is read whole.
- A file that has its first 84 bytes is never refused as unreadable, unless it has no zero byte and
  so may be text.

**What's written**
- What's saved is INPUT's header, unchanged, and the triangles that were read from it, as mended
  with the options given. The count and the length are right.
- Each written triangle is either one of the input's, perhaps turned around, with its color and with
  no corner moved further than `--tolerance`, or it joins three corners of a filled hole's rim.
- No hole is filled if two corners of its rim are further apart than `--max-hole`. Finding the holes
  and their whole rims is only tested, and so is listing them in the report.
- Each triangle that was read is still there: its corners are within `--tolerance` of one written
  triangle's. It may be gone only if a coordinate isn't finite, if two of its corners are within
  `--tolerance` of one place, or if it or a repeat of it was trimmed.
- The program saves at most one file, and only after it has found that this isn't the input file.

**Holding back**
- With `--hold`, a ready model is saved only as OUTPUT, and any other only as the held file. That
  the held file is in FOLDER, under INPUT's name, is only tested.
- So a model that's empty, has a bad edge or comes from a truncated file is saved only as the held
  file.
- A model is held only after a check that the held file isn't OUTPUT. That check misses an OUTPUT
  that's a link to a held file which doesn't exist yet.
- The bytes that are saved don't depend on `--hold`, and the rules above for the verdict hold with
  it too.
- A held model's report has a line for that just before its last. Its wording, and that the other
  lines are the same as without `--hold`, are only tested.

**Trimming**
- Nothing is trimmed without `--trim`, or if part of the input may be missing.
- A model that's ready to print without `--trim` is mended in exactly the same way with it.
- Every dropped triangle is counted: those read, plus the patches, equal those written plus those
  dropped. The report has a line for each scrap, and one that counts the triangles of inner walls if
  any were dropped. Its other "Dropped" lines are only tested.
- A scrap is judged too large exactly when its measured width is above SIZE. Measuring it is only
  tested.
- Which triangles are trimmed isn't proved, only how many.

## What's only tested
No proof covers the following, so they're known to hold only for the models that the tests try.

**Solids and cavities**
- The tests check which way faces point, and which surfaces are cavities. They draw rotated, concave
  and ring-shaped solids and cavities, solids with many flaws, broken thin-walled vases, and
  cavities that bulge through a hole. Cavities that span several solids are compared with a count of
  cells, for boxes that overlap, abut or leave a gap.
- A sound model comes out with just the triangles that it had. That's tried on the same models.
- Filling a hole never turns a cavity into a solid, and only the holes whose patches would breach a
  cavity stay open for that reason.
- A patched model has the solids and cavities of the whole one, if no face was inside out. The tests
  draw boxes that nest, cross and lie flush, and take faces out of them.

**Joining and filling**
- Corners that should be joined are joined, useless triangles are dropped, and small, flat holes and
  cracks are filled.
- The repeats that a part loses don't depend on parts that share no edge with it.
- Holes that touch are told apart, and no patch seals a pocket or a bore whose rims lie in one
  plane.
- A patch has the right shape, and adds no corner.

**Trimming**
- The tests check which surfaces are scraps and which are inner walls, and so that trimming drops no
  face between solid and air. Drawn models of blocks, with single and double walls, are compared
  with a count of cells, and so are blocks that stand in a cavity. Others overlap, are nested, or
  have fins.
- They check which pieces count as one scrap, and so that a large part isn't dropped for edges that
  only nearly match. Drawn heaps of triangles are compared with a search of every two edges.

**Files and messages**
- The tests check how many triangles are read from a file that's longer than its count says, and the
  normals that are written.
- They check the rest of the report's words, the error messages, and which failures exit with 2 and
  which with 3.
- A crash leaves the old output or the new one, and the same goes for a held file.
- A link in FOLDER doesn't lead a held model elsewhere.

## What's checked at run time
The program checks its indexes and arithmetic as it runs, and that a held model's INPUT has a file
name. A failed check would end it with code 101. That damaged input doesn't cause one is only
tested.

## The code
src/main.stet is the command, and src/mend.stet runs the repairs in order. Beside them, stl.stet
reads and writes the files, inspection.stet judges the result and report.stet words the report.
likeness.stet and proofs/ serve only the claims. The rest is in layers, each of which uses only
those above it in this table.

| Folder in src/ | What it does |
|-|-|
| geometry/ | It defines triangles, meshes and surfaces, and measures them. |
| joining/ | It drops useless triangles, and joins corners that nearly match. |
| shells/ | It finds the surfaces that have an inside, and tests how two of them lie. |
| search/ | It only makes searches fast, by ruling out what's too far away to matter. |
| roles/ | It decides which surfaces are solids and which are cavities, and turns them to match. |
| holes/ | It finds the holes, and fills those that may be filled. |
| trim/ | It serves only `--trim`, and finds the scraps and the inner walls. |

A module's tests lie beside it, and src/testing/ has the helpers that they share. The scripts in
test/ run the built program. `stet prove` checks the proofs, and `stet test --scripts` runs all the
tests.
