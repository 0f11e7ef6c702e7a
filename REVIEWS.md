# Reviews

## 2027-01-09, of commit 63aff39

### What I tried
- 600 random shots, refocuses and weaves against a separate model in Python, with every depth and
  color, black levels, ties, areas, keys up to 65535 either way, and names that begin with each
  other. Every picture matched, and no file of another name changed.
- 3,300 synthetic white pictures, with noise, dust, dark corners, dead columns and black borders, and
  with fractional, rotated and staggered grids. No straight, whole-pixel grid got a wrong spacing or
  offset, though some were refused (bug 3 and question 1).
- Odd names and paths, links, a frame that's cut short or replaced, piping `weave` into `refocus`,
  250 kills, four runs at once, 20 open files, `--reach 65535`, and 8K frames with 9 and 10,000 views.
  Nothing panicked or was slow.
- I had no disk that ignores case, so I didn't try NOTES.md's question about `Report`.

### Bugs, worst first
**1. If the output folder is replaced during a run, two runs mix and both succeed.** That happens
when you move or remove the folder and start again, while a slow run is still going. With the
pictures of `python3 test/camera.py`:

    unpick shot raw.ppm raw.ppm --white white.ppm --out out --reach 3000 &   # searches for 2 s
    sleep 1; mv out old
    unpick shot white.ppm white.ppm white.ppm --white white.ppm --out out --key 1:0
    wait

- Right: out/ holds one whole shot, or the first run fails. Runs on one folder take turns, and the
  ticket says that none of an earlier shot's pictures is left over.
- Seen: both exit with 0, and old/ is empty. out/shot.txt is the finished report of the two-frame
  shot, but there are three pictures: two of raw.ppm, and the other run's third.
- It loses your own files too. For the second and third lines, put `sleep 1; rm -r out; mkdir out`
  and write your own out/shot.txt and out/shot-000001.ppm. README.md says that such a folder is
  refused. Both files are overwritten, with exit code 0.
- `refocus` mixes as well. Start `unpick refocus raw.ppm white.ppm --out out --reach 6000`, move out/
  away after a second, and run `unpick refocus white.ppm white.ppm --out out`. Both succeed. The
  folder has raw.ppm's report and refocused picture, beside white.ppm's views.

**2. A lens array that's turned by about 37 degrees gets a wrong spacing, with no warning.** These
lenses are 15 pixels apart:

    import math
    lit = lambda x, y: math.hypot((.8*x + .6*y) % 15 - 7.5, (.8*y - .6*x) % 15 - 7.5) < 6
    open("turned.pgm", "wb").write(b"P5 900 600 255\n" + bytes(
        200 * lit(x + .5, y + .5) for y in range(600) for x in range(900)))

- Right: `unpick refocus turned.pgm turned.pgm --out turned` exits with 1. README.md says that
  rotated arrays are refused, and rule 4 promises the real spacing.
- Seen: exit code 0, `spacing: 3x3`, and nine views that aren't viewpoints. Lenses 20 and 25 pixels
  apart give 4x4 and 5x5. The range of angles is narrow: 36.83 to 36.93 degrees got through, and 36.8
  and 37 didn't.

**3. A thin black border hides a clear grid of wide, soft spots.** Raw frames often have such a
border of masked pixels. These spots are 32 pixels apart, and go from 150 to 220:

    import math
    spot = lambda x, y: int(220 - 70 * (math.hypot(x % 32 - 15.5, y % 32 - 15.5) / 22) ** 2)
    open("border.pgm", "wb").write(b"P5 1920 1080 255\n" + bytes(
        0 if x < 4 else spot(x, y) for y in range(1080) for x in range(1920)))

- Right: `unpick refocus border.pgm border.pgm --out border` finds `spacing: 32x32`, as it does
  without the four black columns (rule 4). None of the documented reasons for a refusal applies.
- Seen: exit code 1, and "it shows no regular grid of bright spots". Spacings of 9 and 14 were found
  with borders of up to 48 pixels.

### For the owner to decide
The documents name or allow each of these. I saw each, and it could hurt a user.
1. Should a fast lens's cat's-eye spots be accepted? On an exact 9-pixel grid, I cut each spot by a
   second circle that's up to 1.5 pixels off center toward the frame's edges. It's refused, since
   "its spots aren't a whole number of pixels apart", though they are. No option gives the grid by hand.
2. Should `refocus` spare a views folder of your own? Given one with no report.txt, it removed my
   views/view-20-20.pgm and the refocused.pgm beside it, and said nothing.
3. Should a shot remove only the pictures that the earlier one made? My own a-000900.ppm was removed
   by `--name a`, although a.txt listed one frame.
4. Should clipping under the header's largest value be seen? A clipped 12-bit white picture under a
   header of 65535 gave 49 bright views in place of 37, with no warning.
5. Should a Bayer mosaic be noticed? One gave 26 bright views in place of 44, with no warning.
6. Should a tapered grid be refused? One whose corners stray by 3 pixels of 9 was accepted.
7. Should `weave` notice a view from another frame? It wove one in, and exited with 0.
8. Should `refocus` notice a frame that's written over and given its old time back? It exited with 0,
   with the first frame's views and a picture and focus that weren't that frame's.
