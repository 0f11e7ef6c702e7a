# Light Field Unpicker

`unpick` separates a lens-array camera's frame into its viewpoints, and refocuses it on an area that
you mark. It needs the raw frame and a picture of a white wall from the same camera, in which it
finds the clusters' spacing and offset. Both are binary PGM or PPM files of up to 16 bits.

## Try it

    stet release -o out/unpick
    python3 test/camera.py    # a pretend camera, which writes raw.ppm and white.ppm
    out/unpick refocus raw.ppm white.ppm --out results --area 40,70,40,40

That focuses on a target in the foreground, and prints:

    spacing: 9x9
    offset: 4,6
    views: 81 of 240x160 pixels
    bright views: 37
    area: 40,70,40,40
    focus: 12 (tried -18 to 18)

Use `--area 170,20,50,50` for the wall behind it. The folder then holds:

| File | What it is |
|-|-|
| views/view-ROW-COLUMN.ppm | Every view, dark or not, with its samples unchanged |
| refocused.ppm | The refocused picture, the size of one view |
| report.txt | Each view's brightness, and each focus's sharpness score |

A gray frame gives .pgm files. To put the views back together into the frame's complete clusters:

    out/unpick weave --from results --out woven.ppm

| Option of `refocus` | Meaning | Default |
|-|-|-|
| `--area X,Y,WIDTH,HEIGHT` | What to focus on, in a view's pixels from its top left | The whole view |
| `--reach N` | Try each focus from -N to N | Twice the spacing |
| `--min-brightness PERCENT` | Leave out views that are darker, against the brightest | 50 |

A focus is how many pixels the views are shifted across a whole cluster. Its sharpness score is the
sum of the squared differences between neighboring samples in the area.

The exit code is 1 if the pictures can't be used or the area doesn't fit them, 2 for a wrong
argument or a file that can't be read, and 3 if the output couldn't be written.

An 8K frame of 16-bit color (200 MB, 196 views) takes 0.15 to 0.35 s and 12 MB to refocus on four
cores, and 0.1 to 0.35 s and 6 MB to weave. Most of that time goes to saving the 200 MB, so it
depends on the disk. A picture that comes through a pipe is held in memory whole.

## What's proved
- A view is chosen for refocusing exactly when it isn't black and its measured light reaches the
  limit, so one is always chosen if any light came through. Measuring the light is only tested, and
  so is that the blending reads no other views.
- Every focus within reach gets a score for the area, none scores higher than the chosen one, and
  the picture is refocused at that one. That each recorded score is the right one for its focus is
  only tested, against a plain version, and so is the blending.

## What's only tested
- Weaving restores every pixel of the complete clusters: on generated frames, and byte for byte on
  an 8K one. The SIMD transposer, which both deinterleaves and weaves, is also compared with a plain
  loop.
- Finding the grid, and refusing a picture that has none. This was tried on synthetic pictures with
  noise, dust and dark corners, and not on a real camera's. The white picture's sums, and the
  shortcut that stops at a clear period, are compared with plain versions.
- Reading and writing PGM and PPM.
- A run doesn't overwrite its inputs. Neither a crash nor two runs at once leave a folder that weaves
  into a mix of two frames.

Indexes and arithmetic that the compiler couldn't show to be safe are checked at run time.
