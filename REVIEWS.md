# Reviews

Bugs 1, 3, 4 and 6 have been fixed since. The owner left the other findings as they are, and
README.md gives them as limits.

## 2027-01-09, of commit 63aff39

### What I tried
- 600 random shots, refocuses and weaves against a separate model in Python, with every depth and
  color, black levels, ties, areas, keys up to 65535 either way, and names that begin with each
  other. Every picture matched, and no file of another name changed.
- 3,300 synthetic white pictures, with noise, dust, dark corners, dead columns and black borders, and
  with fractional, rotated and staggered grids. No straight, whole-pixel grid got a wrong spacing or
  offset, though some were refused (bug 3 and question 1).
- Odd names and paths, links, a frame that's cut short or replaced, piping `weave` into `refocus`,
  250 kills, four runs at once, 20 open files, `--reach 65535`, and 8K frames with 9 and 10,000 views.
  Nothing panicked or was slow.
- I had no disk that ignores case, so I didn't try NOTES.md's question about `Report`.

### Bugs, worst first
**1. If the output folder is replaced during a run, two runs mix and both succeed.** That happens
when you move or remove the folder and start again, while a slow run is still going. With the
pictures of `python3 test/camera.py`:

    unpick shot raw.ppm raw.ppm --white white.ppm --out out --reach 3000 &   # searches for 2 s
    sleep 1; mv out old
    unpick shot white.ppm white.ppm white.ppm --white white.ppm --out out --key 1:0
    wait

- Right: out/ holds one whole shot, or the first run fails. Runs on one folder take turns, and the
  ticket says that none of an earlier shot's pictures is left over.
- Seen: both exit with 0, and old/ is empty. out/shot.txt is the finished report of the two-frame
  shot, but there are three pictures: two of raw.ppm, and the other run's third.
- It loses your own files too. For the second and third lines, put `sleep 1; rm -r out; mkdir out`
  and write your own out/shot.txt and out/shot-000001.ppm. README.md says that such a folder is
  refused. Both files are overwritten, with exit code 0.
- `refocus` mixes as well. Start `unpick refocus raw.ppm white.ppm --out out --reach 6000`, move out/
  away after a second, and run `unpick refocus white.ppm white.ppm --out out`. Both succeed. The
  folder has raw.ppm's report and refocused picture, beside white.ppm's views.

**2. A lens array that's turned by about 37 degrees gets a wrong spacing, with no warning.** These
lenses are 15 pixels apart:

    import math
    lit = lambda x, y: math.hypot((.8*x + .6*y) % 15 - 7.5, (.8*y - .6*x) % 15 - 7.5) < 6
    open("turned.pgm", "wb").write(b"P5 900 600 255\n" + bytes(
        200 * lit(x + .5, y + .5) for y in range(600) for x in range(900)))

- Right: `unpick refocus turned.pgm turned.pgm --out turned` exits with 1. README.md says that
  rotated arrays are refused, and rule 4 promises the real spacing.
- Seen: exit code 0, `spacing: 3x3`, and nine views that aren't viewpoints. Lenses 20 and 25 pixels
  apart give 4x4 and 5x5. The range of angles is narrow: 36.83 to 36.93 degrees got through, and 36.8
  and 37 didn't.

**3. A thin black border hides a clear grid of wide, soft spots.** Raw frames often have such a
border of masked pixels. These spots are 32 pixels apart, and go from 150 to 220:

    import math
    spot = lambda x, y: int(220 - 70 * (math.hypot(x % 32 - 15.5, y % 32 - 15.5) / 22) ** 2)
    open("border.pgm", "wb").write(b"P5 1920 1080 255\n" + bytes(
        0 if x < 4 else spot(x, y) for y in range(1080) for x in range(1920)))

- Right: `unpick refocus border.pgm border.pgm --out border` finds `spacing: 32x32`, as it does
  without the four black columns (rule 4). None of the documented reasons for a refusal applies.
- Seen: exit code 1, and "it shows no regular grid of bright spots". Spacings of 9 and 14 were found
  with borders of up to 48 pixels.

### For the owner to decide
The documents name or allow each of these. I saw each, and it could hurt a user.
1. Should a fast lens's cat's-eye spots be accepted? On an exact 9-pixel grid, I cut each spot by a
   second circle that's up to 1.5 pixels off center toward the frame's edges. It's refused, since
   "its spots aren't a whole number of pixels apart", though they are. No option gives the grid by hand.
2. Should `refocus` spare a views folder of your own? Given one with no report.txt, it removed my
   views/view-20-20.pgm and the refocused.pgm beside it, and said nothing.
3. Should a shot remove only the pictures that the earlier one made? My own a-000900.ppm was removed
   by `--name a`, although a.txt listed one frame.
4. Should clipping under the header's largest value be seen? A clipped 12-bit white picture under a
   header of 65535 gave 49 bright views in place of 37, with no warning.
5. Should a Bayer mosaic be noticed? One gave 26 bright views in place of 44, with no warning.
6. Should a tapered grid be refused? One whose corners stray by 3 pixels of 9 was accepted.
7. Should `weave` notice a view from another frame? It wove one in, and exited with 0.
8. Should `refocus` notice a frame that's written over and given its old time back? It exited with 0,
   with the first frame's views and a picture and focus that weren't that frame's.

## 2027-01-09, a second look at the same code (commit b09f268)

### What I tried
I left out what the review above covers, and didn't try its bugs again.
- 9,000 white pictures with a sensor's or a lamp's faults: stripes, column noise, flicker bands, light
  from one side, halves of unequal gain, seams and sheared grids. That gave bugs 4 and 6.
- 750 failed system calls and signals, injected with strace into the three built commands. None hung,
  left mixed results marked as finished, or left a folder or a draft that the next run didn't clear.
- Linked inputs and folders (bug 5), names that aren't UTF-8, files that resemble drafts, closed
  standard streams, sockets and deleted files as input, and each way to spell an option.
- One core, 40,000 frames with a key on each (4 s), and 8K frames with spacings from 2 to 1,000. The
  widest took 17 s and 1.8 GB, for a million views. Nothing panicked.
- I couldn't try a file that the user may not read or write, a network disk, or one that ignores case.

### Bugs, worst first
They're numbered on from those above. For 4 and 6, these spots go from 120 to 200, on an exact grid
with an offset of 0,0. With a gain of 1, that grid is found at spacings of 15, 24 and 48.

    import math
    def wall(s, gain):
        radius = lambda x, y: math.hypot(x % s - (s - 1) / 2, y % s - (s - 1) / 2) / (.55 * s)
        spot = lambda x, y: max(120, 200 - 80 * radius(x, y) ** 2)
        open("wall.pgm", "wb").write(b"P5 960 540 255\n" + bytes(
            round(spot(x, y) * gain(x, y)) for y in range(540) for x in range(960)))

Run `unpick refocus wall.pgm wall.pgm --out wall` on each.

**4. A sensor's stripes are taken for the lenses, with no warning.** In
`wall(24, lambda x, y: 1 + .06 * (x % 2))`, the odd columns are 6% brighter, as they can be when two
amplifiers read a sensor. The spots are far stronger than that.
- Right: `spacing: 24x24`, or at least a refusal. Rule 4 promises the real spacing.
- Seen: exit code 0, `spacing: 2x24`, and 48 views that aren't viewpoints. Lenses 14 pixels apart
  give 2x14 with stripes of 10%.
- Fainter stripes hide a good grid. At 3%, lenses 15 pixels apart are refused since the spots "aren't
  a whole number of pixels apart", and lenses 48 apart for having "no regular grid".
- A flickering lamp's bands can do it too: `wall(24, lambda x, y: 1 + .2 * math.sin(math.tau * y / 48))`
  gives 24x48. So can a Bayer mosaic (question 5): `wall(14, lambda x, y: [[.5, 1], [1, .7]][y % 2][x % 2])`
  gives 2x2, though README.md only warns of dark views.

**5. Footage can't be read through a link that's in the output folder.** A project's folder often has
a link to the disk with the frames. With the pictures of `python3 test/camera.py`:

    mkdir card project; cp raw.ppm card; cd project; ln -s ../card footage
    unpick shot footage/raw.ppm --white ../white.ppm --out .

- Right: the shot is saved, as it is with `--out out`, or with the frame given as ../card/raw.ppm.
  The frame is readable and isn't at risk. NOTES.md only refuses a link that has a result's name.
- Seen: exit code 2, "access is denied", and advice to edit package.stet, which a user doesn't have.
  `refocus` does the same, and so does a link to a single frame. `weave --from F --out F/link/x.ppm`
  is denied too, if the link leads out of F.

**6. Light from one side moves the offset of wide clusters by a pixel.** In
`wall(48, lambda x, y: 1 - .3 * y / 540)`, the wall is 30% darker at the bottom.
- Right: `offset: 0,0`, and views of 20x11 pixels (rule 4).
- Seen: exit code 0, `offset: 0,47`, and views of 20x10. A row of complete clusters is dropped, and
  each view is saved under the next row's name. Spacings of 24 and 32 were right at 50% darker.

**7. A shot misses a frame's change if the frame also gains a hard link.** That needs a backup by
links and a write that keeps the time, both during the shot, so it's unlikely.

    cp raw.ppm f.ppm; cp white.ppm other.ppm; touch -r f.ppm other.ppm
    unpick shot $(yes raw.ppm | head -5000) f.ppm --white white.ppm --out long --key 1:3 &
    sleep 1; ln f.ppm backup.ppm; cp -p other.ppm f.ppm; wait $!

- Right: exit code 2, as without the `ln`. README.md says that a frame that changes stops the shot.
- Seen: exit code 0, and a finished shot whose last picture is of the new contents.

### For the owner to decide
9. Should tagging a frame stop a shot? I set an extended attribute on one, as file managers and sync
   tools do. The shot stopped with "it has changed since it was read", when the earlier shot was
   already gone. Making a hard link and removing it did the same. NOTES.md lists neither as a change.
10. Should a shot keep the folder's lock while it prints? I piped one of 55,000 frames into a script
    that ran `refocus` on the same folder after the first line. Each waited for the other until I
    stopped it. With 50,000 frames it worked.
11. Should a socket count as a pipe? Some programs give a child one as its standard input. A picture
    from /dev/stdin is then refused with exit code 2, though `weave` can write to one.
