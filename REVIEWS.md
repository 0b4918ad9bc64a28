# Reviews

## 2027-01-09, at ed1943e
One bug was found. Below, "box 5..8" is a cube of 12 triangles from (5, 5, 5) to (8, 8, 8). It faces
outward, and a cavity faces inward.

### Bug: `--trim` drops a solid part that stands in a cavity
- **Input:** 36 triangles, with no hole and none facing the wrong way. They're box 0..20, cavity
  5..8, and a block from (5, 5, 5) to (8, 8, 6), which covers the cavity's floor and shares its four
  corners. Run it with `--trim 5`.
- **Right answer:** the block's top is written, and the block stays solid, whether or not it's
  merged with the box. That top parts solid from air, so rule 11 in NOTES.md says that it's never
  dropped. No limit in README.md covers this: the block is whole, its floor is a double wall, and it
  fills only a third of the cavity. Without `--trim`, all 36 triangles are written.
- **What it did:** it wrote 26 triangles, with none of the block but its floor, and exited with 1:

      Scraps:
        4.359 wide at (6.5, 6.5, 5.5), 10 triangles: dropped

  Mending that output again says "Ready to print.", with the block gone.
- **Also seen** with either diagonal on the block's floor, and with a 1 by 1 by 3 post from the floor
  to the ceiling of a 7 by 7 by 3 cavity, all cut into unit squares. The post's 24 side triangles
  are dropped.

### For the owner to decide
Each of these was run. Most are named in README.md or NOTES.md, but could waste a print. The first
seven end with "Ready to print." and exit code 0, so `--hold` lets them through.

1. **`--trim 5` can drop a part that's 40 wide.** Take a sound base, and on it a ball of 3,480
   triangles whose corners each miss by up to 0.01 along each axis. Every triangle of the ball is
   dropped as a scrap, and only the base is written. A cavity with the same flaw is filled in.
   README.md warns of a block that's "too broken to have an inside", but rule 12 reads as if SIZE
   protected it. Should a model that loses so much count as ready?
2. **A correct cavity becomes solid if only the outer surface is inside out, and the cavity touches
   something.** Take box 0..20 inside out, cavity 2..18, and a loose block from (5, 5, 2) to
   (9, 9, 6). All 36 triangles are turned, so the cavity is a solid and the block a cavity. With the
   block 1 higher, only the box is turned. Two cavities that overlap or abut are lost in the same
   way. That's NOTES.md's "the file decides", but it's against rule 5, and README.md doesn't warn
   of it.
3. **A core that fills its cavity is left hollow.** Box 0..20, cavity 5..15 and box 5..15 come out
   as a hollow box. With `--trim`, so does a core of two blocks. A part that's simply buried is
   hollowed too. At worst, a ball that's there twice, once larger by a millionth, becomes a shell
   0.00001 thick.
4. **A pocket that's modelled as an inward box becomes solid.** Box 0..20 with a cavity from
   (5, 5, 5) to (15, 15, 20) comes out as two solids.
5. **Small rims that face each other are capped.** A rod 4 thick that lacks a band 0.5 high is parted
   in two. A bore 2 wide that lacks its wall is sealed, as is a pipe that lacks a chamfered end.
6. **`--trim` can fill a hollow.** It fills a cup with a film across its mouth. It also fills the
   unit pocket in the top of a 3 by 3 by 2 tray, under a 3 by 3 by 1 lid, if the lid's underside
   lacks the square over the pocket. All are cut into unit squares. No document names that case.
7. **Two kinds of unfinished file pass as whole,** if they break off just between two parts. One has
   a count of 0. The other has its full length, but zeros for the rest of its triangles. The later
   parts are missing, and the report doesn't say "truncated".
8. **With `--hold`, links can still surprise.** If OUTPUT is a link to a held file that doesn't exist
   yet, the printer's folder leads to the held model afterwards. And `--hold .` denies a ready model
   whose OUTPUT is behind a link that leads out of `.`, though the ticket says that run is unchanged.

### What was tried, and showed nothing else
- `--hold` with 24 odd file names, and with FOLDER or OUTPUT missing, a file, a link or a loop. Also
  piped input, hard links and two runs at once.
- A file cut at every byte, two files joined, trailing text, and the program piped into itself.
- Some 18,000 solids with small holes, cracks, repeats, turned faces or corners that nearly match.
  All were mended to their volume. Some 53,000 jumbles with extreme numbers and options caused no
  panic or hang.
- Over 100,000 models of blocks, compared with a count of cells. Some overlapped, were rotated, or
  had fins, holes or turned faces. Those that exited with 1 were checked less closely.
- Models of up to 770,000 triangles: loose triangles, lattices, wedges and cavities across solids.
  They took 15 seconds at most, but for a tube with two rims of 250,000 edges, which took 47.

## 2027-01-09, second review, at ae9c9d3
Three more bugs were found, and the one above is still there. Boxes and cavities are written as
above, and all options are at their defaults. The first two end with "Ready to print." and exit
code 0, so `--hold` lets them through. Mending their output again doesn't put it right.

### Bug 1: a peg or a cavity that passes through a small hole comes out as its opposite
- **Input:** 34 triangles, with none facing the wrong way. They're box 0..20, cavity 8..11 without
  the two triangles of its floor, and a solid peg from (9, 9, 4) to (10, 10, 10), which reaches up
  through that floor into the cavity.
- **Right answer:** the hole is filled and the peg stays solid, by rule 5. The written peg touches
  the cavity, so NOTES.md has it keep the direction that it had. With the floor in the file, nothing
  is turned, and the patch only puts that floor back.
- **What it did:** it filled the hole, said "Turned 12 triangles around.", and wrote the peg as a
  second cavity. So the print has a socket where the peg should be.
- **The reverse** breaks rule 10. In place of the peg, take a cavity from (9, 9, 7) to (10, 10, 10).
  It's turned into a solid, though it stays a cavity if the floor is in the file.
- **Also seen** with `--trim 5`, with the parts in the opposite order, and with a round pin in the
  wall of a hollow ball of 1,056 triangles, of which just the one that the pin crosses was missing.

### Bug 2: a hollow pillar in a hollow box loses its cavity when its ends are filled
- **Input:** 44 triangles, with none facing the wrong way. They're box 0..20, cavity 2..18, a pillar
  from (8, 8, 2) to (11, 11, 18) without its top and bottom, and in the pillar a cavity from
  (9, 9, 4) to (10, 10, 16). Modellers often delete such hidden end faces.
- **Right answer:** both ends are filled and the pillar stays hollow, by rule 5. That's what happens
  if the ends are in the file, or if the same open pillar stands alone or between two slabs. So the
  pillar isn't "too broken to have an inside", and neither patch comes near its cavity.
- **What it did:** it filled both ends, said "Turned 12 triangles around.", and wrote the pillar's
  cavity as a solid within a solid.
- **Also seen** in three drawn models, where a hollow box had lost just two triangles, other parts
  crossed it, and one hollow part lay in another.

### Bug 3: a sound model of many slanting rods takes minutes
- **Input:** a dandelion of 40,000 closed rods, each 0.4 by 0.4 by 50, that start at the origin and
  point in random directions. That's 480,000 triangles, with no hole and no cavity.
- **Right answer:** the same triangles, in seconds. README.md gives some 3 seconds for a million,
  and warns only of slivers around a cavity and of bubbles across a hole. The same rods standing
  side by side take 0.8 seconds.
- **What it did:** the answer was right, but took 119 seconds. With a ball at the center, 5,000 rods
  took 1.2 seconds, 10,000 took 5 and 20,000 took 26. A heap of 20,000 straws took 15.
- **Also seen** with only 2,000 rods, if each lacks its face at the origin. Those 20,000 triangles
  took 16 seconds, and 8,000 such rods took 66.

### For the owner to decide
Both were run, and end with "Ready to print." and exit code 0.

1. **A patch can cut through its own part's thin wall.** Take a dome that's one surface, with radii
   5 and 4.6, whose outer skin is missing above a height of 4.373. The flat patch passes below the
   top of the inner skin, so there's no material over a spot some 2.8 wide. README.md says that
   crossing faces aren't checked, but here the repair makes them. Should such a hole stay open, as
   it does over a cavity?
2. **A bent scrap is closed up and kept, even with `--trim 5`.** Take box 0..20 and a stray square
   of two triangles, 3 by 3, with one corner raised by 0.9. Its outline is filled as a hole, so it
   becomes a solid speck in mid-air, or a cavity if it's inside the box. A flat one is dropped.
   NOTES.md allows that, but README.md reads as if both would go.

### What was tried, and showed nothing else
- Some 7,500 models of hollow balls, cylinders and boxes, and of cones and rings, that nest and
  overlap. Each was compared with itself shuffled, inside out, exported twice, exported with both
  sides, mended again, and with a stray triangle to trim. Only taking triangles out changed
  anything: three showed bug 2, and three kept a hole open for the sake of a cavity.
- Some 12,000 models of boxes with missing faces, compared with the same models whole. About 40 were
  called ready with a part turned the other way, as in bug 1.
- `--trim` on some 17,000 models of tetrahedra or of stacked rings, most of them rotated. No outer
  face of the tetrahedra was lost, and each ready model had the right volume. Nine that exited with
  1, for crowded edges, had some faces turned that were right in the file.
- Odd numbers and repeated options, and OUTPUT as a folder, a pipe, a link or standard output. Also
  a write that fails partway, and a report that can't be printed. No older file was harmed, and none
  was left half written.
- Scans of up to 700,000 triangles with 5% or 30% missing or with 20,000 specks, and small holes of
  16,000 edges. They took 11 seconds at most. 300 nested balls took 22, or 46 with `--trim`.
