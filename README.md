# Light Field Unpicker

`unpick` lets you choose the focus of a picture after it was taken. It's a terminal command for
filmmakers who use a lens-array camera, which has a grid of tiny lenses over its sensor.

The small block of pixels under one lens is a **cluster**. Its pixels all see the same spot of the
scene, each from a slightly different direction. Taking the same pixel from every cluster gives a
**view**, which is a small picture of the whole scene from one of those directions. The **spacing** is
a cluster's width and height in pixels, so a spacing of 9x9 gives 81 views. The **offset** is where
the first complete cluster starts, and the spacing and offset together are the **grid**. Incomplete
clusters along the edges are dropped.

You give `unpick` a raw frame, and a picture of a white wall from the same camera. Each lens makes a
bright spot in that **white picture**, which shows where the grid is and which views are too dark to
use. `unpick` then shifts the bright views and adds them up. Things at one distance line up and come
out sharp, and the rest is blurred. The **focus** is the size of that shift, in pixels from one side
of a cluster to the other. You mark an area, and `unpick` picks the focus that makes it sharpest.

Both pictures have to be binary PGM (gray) or PPM (color) files of up to 16 bits. A **sample** is one
number in such a file, so a gray pixel has one and a color pixel has three.

## Refocus a frame

Run these commands in the project's folder. The first builds the program, and takes a few minutes
because it also proves and tests it. The second is a pretend camera, which writes raw.ppm and
white.ppm.

    stet release -o out/unpick
    python3 test/camera.py
    out/unpick refocus raw.ppm white.ppm --out results --area 40,70,40,40

The area is a target in the foreground. The last command prints:

    spacing: 9x9
    offset: 4,6
    views: 81 of 240x160 pixels
    bright views: 37
    area: 40,70,40,40
    focus: 12 (tried -18 to 18)

So 37 of the 81 views were bright enough to use, and the target was sharpest at focus 12. Open
results/refocused.ppm to see it, and then try `--area 170,20,50,50` for the wall behind it. To choose
an area of your own, look at a view from the middle, such as results/views/view-04-04.ppm.

| File in the folder | What it is |
|-|-|
| refocused.ppm | The refocused picture, which has the size of one view and is as bright as the brightest |
| views/view-ROW-COLUMN.ppm | Every view, dark or not, with its samples unchanged |
| report.txt | Each view's brightness, and each focus's sharpness score |

A gray frame gives .pgm files.

| Option | Meaning | Default |
|-|-|-|
| `--area X,Y,WIDTH,HEIGHT` | What to focus on, in a view's pixels from its top left | The whole view |
| `--reach N` | Try each focus from -N to N | Twice the spacing |
| `--min-brightness PERCENT` | Leave out views that are darker, against the brightest | 50 |
| `--black-level N` | What a sample reads in the dark, from 0 to 65535 | 0 |

A focus's sharpness score is the sum of the squared differences between neighboring samples in the
area. You get a warning if every focus is equally sharp, or if the sharpest is at the end of the reach.

Many sensors read above 0 in the dark. If you give that black level, it isn't counted as light when
the views are chosen and the picture is scaled, and black stays at that level. The views' files keep
it. With a level over 0, the two files' headers have to give the same largest value. A level that
leaves no view any light is refused.

You also get a warning if the white picture is overexposed, which means that over 1% of the samples in
its complete clusters equal its header's largest value. Dark views may then be used and the picture
come out too dim, so take it again with less light. The warning changes neither the results nor the
exit code.

## Weave the views back together

    out/unpick weave --from results --out woven.ppm

This puts the views back together into the frame's complete clusters, with every pixel as it was. It
needs the folder's report.txt, which gives the spacing and shows that `refocus` finished.

## Refocus a whole shot

A **shot** is a series of frames from one camera. You can hold one focus for all of it, or **pull** the
focus from one thing to another. A **key** sets the focus at one frame. This pulls it from the target
to the wall, in a shot that repeats one frame three times:

    out/unpick shot raw.ppm raw.ppm raw.ppm --white white.ppm --out results --key 1:40,70,40,40 --key 3:-8

It prints the same first four lines as `refocus` does, and then:

    frame 1: focus 12
    frame 2: focus 2
    frame 3: focus -8

`shot` has all the options of `refocus`. Frames count from 1 in the order given. They have to be
ordinary files, with the first one's size, color and largest value.

| Option | The focus |
|-|-|
| No key | Every frame gets the one whose scores on `--area`, summed over all frames, are highest |
| `--key N:FOCUS` | Frame N gets this one, from -65535 to 65535, whatever the reach |
| `--key N:X,Y,WIDTH,HEIGHT` | Frame N gets the one that `refocus` would choose for that area of it |

You can give any number of keys, in any order, but not together with `--area`. Between two keys the
focus moves evenly, and is rounded with halves going toward 0. Before the first key and after the last
it stays put.

The folder gets one picture for each frame, named shot-000001.ppm and so on, and no views. Its
shot.txt says `unfinished` until every picture is saved, and then has what was printed and each
search's scores. The warnings are those of `refocus`.

With `--name take3`, the files are take3-000001.ppm and so on, and take3.txt. All that this page says
of a shot's files is then about those, so shots of different names can share a folder. A name is 1 to
64 ASCII letters, digits, hyphens or underscores, and begins with a letter or a digit. It can't be
`report`, in any mix of capitals, since report.txt belongs to `refocus`.

## What happens to your files

`refocus` replaces an earlier run's views, picture and report. A shot replaces all the pictures and
the report of an earlier shot of its own name. Other files stay, so both commands can use one folder.
Runs on one folder take turns.

No command writes over its own input. A folder is also refused if a result in it may be your own file.
The message names that file, and nothing is changed.
- `refocus` refuses a report.txt that doesn't begin with a whole spacing line. It also refuses a
  refocused.pgm or refocused.ppm that has neither a report.txt nor a views folder beside it.
- A shot refuses a shot.txt that begins with neither `unfinished` nor a spacing line. If there's no
  shot.txt, it refuses any file that's named like one of its pictures.

A shot checks every frame before it changes the folder. If a frame changes before its last use, the
shot stops with exit code 2.

If you move or remove the folder during a run, the run finishes in the moved folder or exits with 3.
It changes nothing in another folder that takes the name.

| Exit code | Meaning |
|-|-|
| 1 | The pictures can't be used, or the area doesn't fit them |
| 2 | An argument is wrong, the folder was refused, or a file can't be read |
| 3 | The output couldn't be written |

## Time and memory

An 8K frame of 16-bit color (200 MB, 196 views) takes 0.15 to 0.35 s and 12 MB to refocus on four
cores, and 0.1 to 0.35 s and 6 MB to weave. Most of that time goes to saving the 200 MB, so it
depends on the disk. A picture that comes through a pipe is held in memory whole.

A shot uses its frames one at a time. One of 1,500 such frames, all in the disk's cache, takes about a
minute and 14 MB on four cores. With just a few keys it's about six times as fast.

## Limits

The ones that you're likeliest to meet come first, both among the groups and within each.

### Preparing your pictures
- Only binary PGM and PPM files are read, which raw converters and ffmpeg can write. Demosaic a Bayer
  mosaic (a sensor's pattern of red, green and blue pixels) first, because it isn't detected. It may
  give a spacing of 2, or many of its red and blue views may count as dark.
- The area is always in a view's pixels, and not the frame's. A view is too dark if it's under 50% as
  bright as the brightest, unless you choose another share.
- Clipping below the header's largest value isn't seen, as when a 12-bit sensor's samples are saved
  under a header of 65535.
- If the lenses light only a small part of the frame, crop both pictures alike. A white picture whose
  lit circle is about half as wide as the frame may be refused as having no grid.

### Taking the white picture
- The light may fall evenly by up to half, from any side to the other. A spot that's just halfway
  between two offsets may get either, if noise or rounding tips it.
- A dark border may be up to 48 pixels wide on any sides, if it leaves two clusters each way. The
  offset counts from the picture's corner, and the clusters under the border are kept. With under six
  wide clusters along a side, a faint border and side light together can put the spacing a pixel out.
- A sensor may have stripes, in which alternate columns or rows differ by up to 10%, if the spots are
  clearly stronger. What alternates by up to a fifth only counts as a 2-pixel grid if nothing else
  repeats with 5% contrast. So stripes over lenses that show no grid can give a spacing of 2.
- Any other pattern that repeats, such as a flickering lamp's bands, can't be told from the lenses. A
  strong one can give a wrong spacing with no warning, or a refusal, so use a steady light.

### The camera's lenses
- The lenses have to be a whole number of pixels apart, in rows and columns that follow the sensor's,
  and each has to make one bright spot. Fractional, rotated and staggered (honeycomb) grids are
  refused, apart from the cases below. A mirror lens's rings or a fast lens's cat's-eye spots may be
  refused too. No option gives the grid by hand.
- With only two or three clusters along a side, a fractional, rotated or staggered grid may be
  accepted, or the spacing can be a pixel out. Rare ones are accepted with more clusters too, mostly
  with up to five along a side.
- An array that's turned by about 37 degrees can get a wrong spacing, with no warning: lenses 15 pixels
  apart give 3x3. Nor is a tapered grid noticed, if just its corners stray by a few pixels.

### Folders and links
- Your own files aren't spared if they're named like views in a views folder, or like a refocused
  picture beside one, or like a picture of an earlier shot of the same name.
- A path that goes through a link in the output folder, to somewhere outside it, is refused with
  "access is denied". That's so of `footage/raw.ppm` with `--out .`, if footage is a link to another
  disk, and of a link in the folder that `weave` reads. Give the real path, or another `--out`.
- `weave` trusts the folder's report and views, so it doesn't notice if you've edited or swapped them.
- A link that has a result's name is only followed to something below the folder that it's in, and not
  by way of that folder's parent. So in a folder called out, `views -> k` works, but
  `views -> ../out/k` and `views -> .` are refused.

### Running beside other programs
- Tagging a frame, or linking and unlinking it, stops a shot as a change would. `refocus` and `weave`
  miss an input that's written over during the run if it keeps its size and time. So does a shot, if
  the frame also gains a hard link.
- A picture can come from standard input if that's a pipe or a file, but not a socket.
- A shot keeps its turn on the folder while it prints. With over about 50,000 frames, don't pipe it to
  a script that runs `unpick` on that folder before it has read everything.

## What's proved

The program is written in Stet, whose compiler can prove that a rule holds for every input. A rule
that's only tested was tried on many inputs, but could still fail on another. In short, it's proved
that the right samples are computed on a given grid, and that a run checks its folder before it
changes any result. Finding the grid, reading the files' headers and the checks themselves are only
tested.

### Pictures and focus
These hold for pictures of any size, in any run that finishes. They suppose that a picture's header
was read correctly, and that its file doesn't change while it's read. They use the grid that was
found. Finding your camera's real grid, and accepting a good picture, are only tested.

- **Weaving is exact.** The bytes made for each view's file are its pixel of every complete cluster,
  and weaving such files gives back every one of those pixels. That covers the vector (SIMD) code.
  Saving the pieces in the right files, and finding the views and their spacing again, are only
  tested.
- **Just the bright views are used.** A view's light is the sum of its samples in the white picture,
  on the grid that was found, less the black level for each, or 0 if that's negative. A view is used,
  once, exactly when it has some light and that reaches the limit, so one is always used if any light
  came through. What the other views hold can't change the picture or a score.
- **Each refocused sample is right.** It's the exact total of the used views' samples, each shifted
  to the nearest pixel and less the black level. That's divided by their light against the brightest
  view's, and the exact quotient is rounded, with halves going up. Then the black level is added back,
  and it's clipped.
- **The sharpest focus is chosen.** Every focus within reach gets a score, which is the sharpness of
  the area in the picture at that focus. None is sharper than the chosen one, a tie goes to the focus
  nearest 0 and then to the negative one, and the picture that's saved is made at that focus. The
  area, reach, limit and black level are the ones you gave, and the area and reach otherwise have the
  defaults above. Reading the command line and printing the report are only tested.
- **The black level is just carried through.** On the same grid, adding N to every sample and giving
  `--black-level N` changes no view's light. With the same views, and where nothing clips, it adds
  just N to each refocused sample and changes no score. That two whole runs agree is only tested.
- **A shot's frames are treated as single ones are.** The grid, the bright views, each frame's scores
  and each picture come from the code above, with your settings. Each frame's picture is made at that
  frame's focus, and saved once. That its file is named rightly, and has the bytes that a run of
  `refocus` saves, is only tested.
- **A held focus is the sharpest over the shot.** Each frame is scored once, at every focus within
  reach. No focus has a higher total than the one that all frames get, and ties go as above.
- **A pull meets its keys.** Each key's frame gets the focus that you gave, or the sharpest for your
  area of that frame. Between two keys it's the nearest to a straight line, with halves toward 0, and
  never overshoots or turns back. Outside them all it stays put. Reading the keys is only tested.

### Your files
These hold even if a run is cut short. They say which steps a run takes, and in what order. It's only
tested that each check gives the right answer, and that a run keeps the folder's lock until it's done.

- **`refocus` and `shot` change only the folder that they checked.** They open it once. They lock it,
  check it for your own files and change it through that handle, and never by its path. That `weave`
  reads one folder's views, and the exit code after a move, are only tested.
- **The check for inputs comes first.** No command writes a file until it has checked that this
  wouldn't replace an input.
- **`refocus` checks first, and saves its report last.** It locks the folder and checks it for your
  own files before it changes anything there. It makes the views folder and removes the old report
  before it changes a result. It saves the new report only after the views and the picture, and after
  checking that its inputs haven't changed.
- **A shot is marked as unfinished before any picture changes.** It locks the folder, checks it for
  inputs and your own files, and saves `unfinished`, all before it removes or saves a picture. After
  each search and picture, it checks that the frame hasn't changed. That the mark stays until the last
  picture is saved is only tested.
- **A shot keeps to its own name.** It saves only the report and pictures of the name that you gave.
  It removes only files that it takes for that name's pictures or their hidden drafts, and no file
  counts for two names. These are only tested: that it spares your other files, how its own are
  spelled, which names are refused, that the name doesn't change what the files hold, and what happens
  with links or on a disk that ignores case.

## What's only tested
- The grid is found, and a picture that has none is refused. This was tried on synthetic pictures with
  noise, dust, dark corners, stripes, side light and borders, and not on a real camera's. The sums
  that it's found from, and the shortcut that stops at a clear period, are compared with plain
  versions. All that's proved of the grid is that it has every complete cluster of its spacing and
  offset.
- A fractional, rotated or staggered grid is refused, within the limits above.
- The headers of PGM and PPM files are read and written correctly, and a damaged file is refused.
- The white picture's clipped samples are counted, and you're warned if it's overexposed.
- Your own report or picture is told from an earlier run's.
- Neither a crash nor two runs at once leave a folder that weaves into a mix of two frames, or that
  the next run refuses.
- `refocus` and `weave` refuse an input that's written over before any one of their file operations,
  unless they read just one version of it. That's seen by the file's size and time, so a change that
  keeps both goes unnoticed.
- A shot refuses a frame that's written over before any one of its file operations, from its check to
  its last use. That's seen by the file's identity, size and times, so a write within a tick of the
  disk's clock after the last one can go unnoticed.
- A shot removes all the earlier pictures of its name, and refuses just the folders and frames that
  it should. No crash, power cut, failed write or second run leaves a part of a shot marked as
  finished, or a folder that the next refuses.
- The built program is run on an 8K frame. A view, the woven frame, the refocused picture and a pull's
  pictures are compared byte for byte with a model in Python, and so are every score of a marked area
  and a few of the whole view's. A shot of 5,000 frames is run with 256 open files, and compared with
  `refocus`. Its memory was only measured by hand.

Indexes, arithmetic and preconditions that the compiler couldn't show to be safe are checked at run
time. It isn't proved that those checks never fail.

## Working on the program

Start at src/main.stet, which is the command line. src/unpick.stet joins the steps for one frame,
src/shot.stet does so for a shot, and src/grid.stet says which modules find the grid. The claims are at
the top of the functions that they're about, and src/proofs/ has the longer steps.

A module's tests are beside it. src/commands/ has each command's tests, which run the whole program on
a simulated machine, and test/ has scripts that run the built one. NOTES.md has the rules that must
always hold, and the finer ones that this page leaves out. To check a change, run
`stet prove --thorough` and then `stet test --thorough --scripts`.
