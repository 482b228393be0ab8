# Reviews

## 2027-01-08, of commit 992443d: no bug found

### What was tried
- **Safety.** 45,000 generated sprites, from 1x1 to 700x700 and 9x2100: specks, noise, lines, spirals, arcs and
  dotted grids. Each ran with and without `--dents`, with a padding of 0 to 2. A separate checker found no cut
  pixel or margin, no crossing, no wrong area and no bad list of triangles. Nothing panicked.
- **The rules that are only tested.** On 6,000 sprites: the cut box, the pixels' own edge, refused triangles, and
  padding against masks thickened by hand. Also ties among seven equal sprites. All held.
- **Known answers.** 12,000 masks were filled in from polygons of 3 to 24 corners, and run with that many. No
  outline was more than about 5% larger than its polygon, but for one triangle, of 24 pixels against 21. None of
  12,000 more triangles was refused a budget of three.
- **Input.** Odd PGM headers and samples, files cut short or doubled, CRLF, repeated JSON fields, odd names of
  sprites and folders, links, a pipe, and the ends of each option's range.
- **Size.** 14 shapes at sizes up to 8192x8192 and 64x16384, and 10,000 sprites at once. The slowest run took 27 s.

### For the owner to decide
None of these is counted as a bug. Each comes with exit code 0 and no warning.

1. **A margin stops at the sprite's border** (the open question in NOTES.md). A pixel at 0,4 of 9x9, with
   `--padding 2`, gets `0,2 3,2 3,7 0,7`, so no margin on its left. A tightly cropped picture can still look
   chipped there. Should the command say which sprites lost part of their margin?
2. **A text drawing that's cut short at the end of a line is read as a shorter sprite.** The first 11 lines of
   example/ship-1.txt, as a sprite's only frame, give a 24x11 ship whose outline leaves out the real picture's
   lower half. Only the reported size shows it, as a drawing doesn't state its height. A PGM image that lacks
   pixels is refused.
3. **With `--dents`, a large sprite's narrow gap may be missed** (README.md says so), and all the space behind it
   is then drawn. Take a ring in 512x512, of radius 230.4 to 256, with two rows blanked on its right side, and
   `--budget 32 --corner-cost 0`. Blanking rows 256 and 257 gives an area of 49,032, but rows 257 and 258 give
   207,482.5. At 1024x1024, a gap of six rows was missed.
4. **With `--dents`, specks can do worse than README.md's figures,** though it costs little.
   - Pixels at 28,21, 6,0 and 30,2 of 32x32, with `--budget 16 --corner-cost 0`, get an area of 17, and their
     mirror image gets 5. That's 3.4 times as large, where README.md's trial found up to 2.4.
   - Thirty specks in 4096x4096 took 6 to 9 s here, where README.md says up to 6.

## 2027-01-08, second review, of commit be3225d: no bug found

### What was tried
- **Sharing and merging.** 600 folders of 2 to 6 animations, each at four budgets, with blank and repeated frames
  and with drawings, P2 and P5 of both depths mixed. The gains and refusals matched a separate knapsack over the
  sprites run alone. Each outline matched that of its frames merged by hand, and the table's rows matched the JSON.
- **Finishing.** Every shape of 4x4 pixels with `--dents`, which the tests leave out. Also 6,000 combs, mazes,
  hatchings, lines of text and the like, up to 4096x4096. Nothing panicked, and the slowest of those took 6 s.
- **The 10% limits on sticks.** 278,000 sticks of the kinds that README.md tests, against an exact search. The
  worst small one was 8.4% larger than the smallest outline. No large one was 6% over the smallest on the border.
- **The same picture, moved.** About 70,000 shapes were mirrored, turned, put in a larger sprite or scaled up, and
  their areas compared. Items 2 and 3 below come from those.
- **Options and files.** Options reordered, repeated and oddly spelled, one folder of sprites inside another, a
  report fed back as the list, other image formats, and a mask replaced during the run.
- **Size.** 30,000 sprites, 50,000 frames, 120 frames of 4096x4096, strips of 100,000 pixels, and appearances on
  each side of their limit.

### For the owner to decide
None of these is counted as a bug, as none breaks a stated limit. Each comes with exit code 0 and no warning. The
first review's four items still stand.

1. **With `--dents`, tiny sprites are slower than large ones,** which README.md's times don't lead one to expect.
   Take 2,000 coins of 16x16, each a centered disc of radius 7, with `--budget 16000 --corner-cost 4`. They took
   100 s with `--dents`, and 0.6 s without. The same coins at 128x128 took 63 s with it. The 2,000 sprites that
   README.md times took 48 s here, where it says about 25, and their ticket allowed a minute. Should that minute
   hold for pixel art too?
2. **A thicker stick can get a third more area than it needs,** without `--dents`. README.md only says that other
   shapes "can do worse". In 128x128, pixel x,y is visible if it's within 4 of the line from 122,121 to 64,76.
   `--budget 4 --corner-cost 0` gives `29,43 127,119 127,128 92,114`, of area 1242.5. Given a half turn, the same
   picture gets 910.5. It's rare: 12 of 42,000 sticks, up to 9 pixels thick, differed by over 10% when
   mirrored or turned.
3. **With `--dents`, separate pieces can do worse than the "under 10% at worst" of README.md's trial.** In 128x128,
   take discs of radius 17 at 38,18 and of radius 14 at 111,109. `--budget 6 --corner-cost 0` gives an area of 4009,
   and their mirror image gets 3383.5. Of 3,800 sprites with two or three sparks, 58 differed by over 10% when
   mirrored or turned, and the worst by 31%. The ticket asked that other sparks do "about as well" as its own, though
   its figures were for 8 and 12 corners.
