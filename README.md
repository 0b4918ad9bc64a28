# Printable Mesh Mender

Repairs a binary STL file for 3D printing. It checks the count against the file's length, joins
matching corners, finds each connected surface, turns inside-out faces around, keeps enclosed
cavities hollow and fills small, nearly flat holes. Then it writes the repaired file, and lists the
edges that still prevent printing.

    stet build -o mesh-mender
    ./mesh-mender model.stl repaired.stl
    ./mesh-mender model.stl repaired.stl --max-hole 30

For a box with one large hole, the first run prints:

    Read 11 triangles.
    Holes:
      28.285 wide at (13.333, 6.667, 20), 3 edges: left open, too large
    Surfaces:
      solid, not closed, 11 triangles
    Edges that prevent printing:
      (0, 0, 20) to (20, 20, 20): open
      (20, 0, 20) to (0, 0, 20): open
      (20, 20, 20) to (20, 0, 20): open
    Wrote 11 triangles. Not ready to print: 3 bad edges.

| Option | Default | Meaning |
|-|-|-|
| `--max-hole SIZE` | 5 | Fill a hole only if no two corners of its rim are further apart than this. |
| `--max-warp SHARE` | 0.1 | Fill it only if the rim strays from its plane by at most this share of its size. |
| `--tolerance DISTANCE` | 0.001 | Join corners on open edges that are this close, before looking for holes. 0 joins only exact matches. |

Sizes are in the model's own units, and the defaults suit millimetres.

| Exit code | Meaning |
|-|-|
| 0 | The repaired file is ready to print. |
| 1 | It was written, but it isn't ready to print, or the input was truncated. |
| 2 | Nothing was written: a wrong option, an unreadable or text file, or an output that is the input. |
| 3 | The repaired file or the report couldn't be written. |

"Ready to print" means that every surface is closed and has an inside. It doesn't check wall
thickness, or whether faces or patches cut through each other. A million triangles take about 3
seconds and 300 MB. NOTES.md has the finer rules.

## What's proved
- A surface is judged closed exactly when each of its edges belongs to just two of the repaired
  model's triangles, running in opposite directions.
- The list of bad edges has every edge that breaks that rule, and no other.
- A binary file that has its header, but is shorter than its count says, is read as truncated, and
  yields every complete triangle, bit for bit. A file of the right length is read whole.
- The bytes to be saved have the right count and length, and hold exactly the triangles given.
- No patch is planned for a rim that has two corners further apart than `--max-hole`.
- The program saves only after it has found that the output isn't the input file.

## What's only tested
- Joining corners and how far they move, dropping useless triangles, and grouping the rest into
  surfaces.
- Which way faces point, and which surfaces are cavities.
- Tracing rims, judging flatness, the shape of a patch, and adding only the planned patches.
- The report's words, the exit codes, and that a crash leaves the old output or the new one.
- That damaged input doesn't crash the program. Indexes and arithmetic are checked at run time.
