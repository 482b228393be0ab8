# Reviews

## 2027-01-08, of commit 992443d: no bug found

### What was tried
- **Safety.** 45,000 generated sprites, from 1x1 to 700x700 and 9x2100: specks, noise, lines, spirals, arcs and
  dotted grids. Each ran with and without `--dents`, with a padding of 0 to 2. A separate checker found no cut
  pixel or margin, no crossing, no wrong area and no bad list of triangles. Nothing panicked.
- **The rules that are only tested.** On 6,000 sprites: the cut box, the pixels' own edge, refused triangles, and
  padding against masks thickened by hand. Also ties among seven equal sprites. All held.
- **Known answers.** 12,000 masks were filled in from polygons of 3 to 24 corners, and run with that many. No
  outline was more than about 5% larger than its polygon, but for one triangle, of 24 pixels against 21. None of
  12,000 more triangles was refused a budget of three.
- **Input.** Odd PGM headers and samples, files cut short or doubled, CRLF, repeated JSON fields, odd names of
  sprites and folders, links, a pipe, and the ends of each option's range.
- **Size.** 14 shapes at sizes up to 8192x8192 and 64x16384, and 10,000 sprites at once. The slowest run took 27 s.

### For the owner to decide
None of these is counted as a bug. Each comes with exit code 0 and no warning.

1. **A margin stops at the sprite's border** (the open question in NOTES.md). A pixel at 0,4 of 9x9, with
   `--padding 2`, gets `0,2 3,2 3,7 0,7`, so no margin on its left. A tightly cropped picture can still look
   chipped there. Should the command say which sprites lost part of their margin?
2. **A text drawing that's cut short at the end of a line is read as a shorter sprite.** The first 11 lines of
   example/ship-1.txt, as a sprite's only frame, give a 24x11 ship whose outline leaves out the real picture's
   lower half. Only the reported size shows it, as a drawing doesn't state its height. A PGM image that lacks
   pixels is refused.
3. **With `--dents`, a large sprite's narrow gap may be missed** (README.md says so), and all the space behind it
   is then drawn. Take a ring in 512x512, of radius 230.4 to 256, with two rows blanked on its right side, and
   `--budget 32 --corner-cost 0`. Blanking rows 256 and 257 gives an area of 49,032, but rows 257 and 258 give
   207,482.5. At 1024x1024, a gap of six rows was missed.
4. **With `--dents`, specks can do worse than README.md's figures,** though it costs little.
   - Pixels at 28,21, 6,0 and 30,2 of 32x32, with `--budget 16 --corner-cost 0`, get an area of 17, and their
     mirror image gets 5. That's 3.4 times as large, where README.md's trial found up to 2.4.
   - Thirty specks in 4096x4096 took 6 to 9 s here, where README.md says up to 6.
