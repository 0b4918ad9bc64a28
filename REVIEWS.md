# Reviews

## 2027-01-09, at ed1943e
One bug was found. Below, "box 5..8" is a cube of 12 triangles from (5, 5, 5) to (8, 8, 8). It faces
outward, and a cavity faces inward.

### Bug: `--trim` drops a solid part that stands in a cavity
- **Input:** 36 triangles, with no hole and none facing the wrong way. They're box 0..20, cavity
  5..8, and a block from (5, 5, 5) to (8, 8, 6), which covers the cavity's floor and shares its four
  corners. Run it with `--trim 5`.
- **Right answer:** the block's top is written, and the block stays solid, whether or not it's
  merged with the box. That top parts solid from air, so rule 11 in NOTES.md says that it's never
  dropped. No limit in README.md covers this: the block is whole, its floor is a double wall, and it
  fills only a third of the cavity. Without `--trim`, all 36 triangles are written.
- **What it did:** it wrote 26 triangles, with none of the block but its floor, and exited with 1:

      Scraps:
        4.359 wide at (6.5, 6.5, 5.5), 10 triangles: dropped

  Mending that output again says "Ready to print.", with the block gone.
- **Also seen** with either diagonal on the block's floor, and with a 1 by 1 by 3 post from the floor
  to the ceiling of a 7 by 7 by 3 cavity, all cut into unit squares. The post's 24 side triangles
  are dropped.

### For the owner to decide
Each of these was run. Most are named in README.md or NOTES.md, but could waste a print. The first
seven end with "Ready to print." and exit code 0, so `--hold` lets them through.

1. **`--trim 5` can drop a part that's 40 wide.** Take a sound base, and on it a ball of 3,480
   triangles whose corners each miss by up to 0.01 along each axis. Every triangle of the ball is
   dropped as a scrap, and only the base is written. A cavity with the same flaw is filled in.
   README.md warns of a block that's "too broken to have an inside", but rule 12 reads as if SIZE
   protected it. Should a model that loses so much count as ready?
2. **A correct cavity becomes solid if only the outer surface is inside out, and the cavity touches
   something.** Take box 0..20 inside out, cavity 2..18, and a loose block from (5, 5, 2) to
   (9, 9, 6). All 36 triangles are turned, so the cavity is a solid and the block a cavity. With the
   block 1 higher, only the box is turned. Two cavities that overlap or abut are lost in the same
   way. That's NOTES.md's "the file decides", but it's against rule 5, and README.md doesn't warn
   of it.
3. **A core that fills its cavity is left hollow.** Box 0..20, cavity 5..15 and box 5..15 come out
   as a hollow box. With `--trim`, so does a core of two blocks. A part that's simply buried is
   hollowed too. At worst, a ball that's there twice, once larger by a millionth, becomes a shell
   0.00001 thick.
4. **A pocket that's modelled as an inward box becomes solid.** Box 0..20 with a cavity from
   (5, 5, 5) to (15, 15, 20) comes out as two solids.
5. **Small rims that face each other are capped.** A rod 4 thick that lacks a band 0.5 high is parted
   in two. A bore 2 wide that lacks its wall is sealed, as is a pipe that lacks a chamfered end.
6. **`--trim` can fill a hollow.** It fills a cup with a film across its mouth. It also fills the
   unit pocket in the top of a 3 by 3 by 2 tray, under a 3 by 3 by 1 lid, if the lid's underside
   lacks the square over the pocket. All are cut into unit squares. No document names that case.
7. **Two kinds of unfinished file pass as whole,** if they break off just between two parts. One has
   a count of 0. The other has its full length, but zeros for the rest of its triangles. The later
   parts are missing, and the report doesn't say "truncated".
8. **With `--hold`, links can still surprise.** If OUTPUT is a link to a held file that doesn't exist
   yet, the printer's folder leads to the held model afterwards. And `--hold .` denies a ready model
   whose OUTPUT is behind a link that leads out of `.`, though the ticket says that run is unchanged.

### What was tried, and showed nothing else
- `--hold` with 24 odd file names, and with FOLDER or OUTPUT missing, a file, a link or a loop. Also
  piped input, hard links and two runs at once.
- A file cut at every byte, two files joined, trailing text, and the program piped into itself.
- Some 18,000 solids with small holes, cracks, repeats, turned faces or corners that nearly match.
  All were mended to their volume. Some 53,000 jumbles with extreme numbers and options caused no
  panic or hang.
- Over 100,000 models of blocks, compared with a count of cells. Some overlapped, were rotated, or
  had fins, holes or turned faces. Those that exited with 1 were checked less closely.
- Models of up to 770,000 triangles: loose triangles, lattices, wedges and cavities across solids.
  They took 15 seconds at most, but for a tube with two rims of 250,000 edges, which took 47.
