#!/usr/bin/env python3
"""Takes an 8K frame of 16-bit color noise through each command, and compares it byte for byte."""
import math
import os
import random
import struct
import subprocess
import sys
import time
from fractions import Fraction

sys.dont_write_bytecode = True
import camera

WIDTH, HEIGHT, SPACING, LEFT, TOP, PIXEL = 7680, 4320, 14, 5, 11, 6
ACROSS, DOWN = (WIDTH - LEFT) // SPACING, (HEIGHT - TOP) // SPACING
REACH, WHOLE = 2 * SPACING, (0, 0, ACROSS, DOWN)


def picture(width, height, rows):
    return b"P6\n%d %d\n65535\n" % (width, height) + b"".join(rows)


def light(column, row):
    return int(60000 * camera.light(column, row, SPACING))


def white_row(row):
    return b"".join(light((x - LEFT) % SPACING, row).to_bytes(2, "big") * 3 for x in range(WIDTH))


def run(*arguments):
    start = time.monotonic()
    printed = subprocess.check_output([os.environ["PROGRAM"], *arguments], text=True)
    print(f"{arguments[0]} took {time.monotonic() - start:.2f} s")
    return printed


def contents(path):
    with open(path, "rb") as file:
        return file.read()


def padded_line(frame_row, column):
    """A view's line, with REACH more of each edge pixel. A sample takes four bytes, low first."""
    starts = range(column * PIXEL, len(frame_row), SPACING * PIXEL)
    pixels = [frame_row[at : at + PIXEL] for at in starts]
    line = b"".join(pixels[:1] * REACH + pixels + pixels[-1:] * REACH)
    wide = bytearray(2 * len(line))
    wide[0::4], wide[1::4] = line[1::2], line[0::2]
    return wide


def shift(focus, place):
    return math.floor(focus * (place - (SPACING - 1) / 2) / SPACING + 0.5)


def refocused(views, weight, black, focus, area):
    """The area's rows of samples. Lines are added as huge numbers, in which nothing carries."""
    left, top, width, height = area
    shifted = [(lines, shift(focus, column), shift(focus, row)) for (column, row), lines in views]
    rows, (light, most) = [], weight.as_integer_ratio()
    for y in range(top, top + height):
        total = 0
        for lines, across, down in shifted:
            start = 12 * (REACH + left + across)
            line = lines[min(max(y + down, 0), DOWN - 1)]
            total += int.from_bytes(line[start : start + 12 * width], "little")
        sums = struct.unpack(f"<{3 * width}I", total.to_bytes(12 * width, "little"))
        scaled = ((2 * (sample - black * len(views)) * most + light) // (2 * light) for sample in sums)
        rows.append([min(max(sample + black, 0), 65535) for sample in scaled])
    return rows


def sharpness(rows):
    pairs = [(row, row[3:]) for row in rows] + list(zip(rows, rows[1:]))
    return sum((a - b) ** 2 for first, second in pairs for a, b in zip(first, second))


def aperture(black):
    """The bright views with their lines, and their weight."""
    places = [(column, row) for row in range(SPACING) for column in range(SPACING)]
    lights = {place: max(light(*place) - black, 0) for place in places}
    most = max(lights.values())
    bright = [place for place in places if 2 * lights[place] >= most]
    views = [((x, y), [padded_line(row, x) for row in complete[y::SPACING]]) for x, y in bright]
    return views, Fraction(sum(lights[place] for place in bright), most)


def whole_picture(views, weight, black, focus):
    rows = refocused(views, weight, black, focus, WHOLE)
    return picture(ACROSS, DOWN, (struct.pack(f">{len(row)}H", *row) for row in rows))


def check_results(black, printed, area, focuses):
    """Checks the chosen focus, its picture, its score and the scores of some other focuses."""
    views, weight = aperture(black)
    table = contents("out/report.txt").decode().split("sharpness\n")[1]
    scores = {int(line.split()[0]): int(line.split()[1]) for line in table.splitlines()}
    assert list(scores) == list(range(-REACH, REACH + 1)), scores
    best = min(scores, key=lambda focus: (-scores[focus], abs(focus), focus))
    assert f"bright views: {len(views)}\n" in printed and f"focus: {best} (" in printed, printed

    for focus in {best, *focuses}:
        assert scores[focus] == sharpness(refocused(views, weight, black, focus, area)), focus
    assert contents("out/refocused.ppm") == whole_picture(views, weight, black, best)


rng = random.Random(1)
raw = [rng.randbytes(WIDTH * PIXEL) for _ in range(HEIGHT)]
white = [white_row(row) for row in range(SPACING)]
with open("raw.ppm", "wb") as file:
    file.write(picture(WIDTH, HEIGHT, raw))
with open("white.ppm", "wb") as file:
    file.write(picture(WIDTH, HEIGHT, (white[(y - TOP) % SPACING] for y in range(HEIGHT))))

printed = run("refocus", "raw.ppm", "white.ppm", "--out", "out")
assert printed.startswith("spacing: 14x14\noffset: 5,11\nviews: 196 of 548x307 pixels\n"), printed

complete = [row[LEFT * PIXEL :][: ACROSS * SPACING * PIXEL] for row in raw[TOP:][: DOWN * SPACING]]
starts = range(13 * PIXEL, len(complete[0]), SPACING * PIXEL)
view = (row[at : at + PIXEL] for row in complete[2::SPACING] for at in starts)
assert contents("out/views/view-02-13.ppm") == picture(ACROSS, DOWN, view)

check_results(0, printed, WHOLE, [-REACH, -9, 0, REACH])

# This area is small enough to check at every focus, and still takes several tiles each way.
printed = run("refocus", "raw.ppm", "white.ppm", "--out", "out", "--area", "438,237,110,70")
check_results(0, printed, (438, 237, 110, 70), range(-REACH, REACH + 1))

# Half of the frame's samples are below this black level.
printed = run("refocus", "raw.ppm", "white.ppm", "--out", "out", "--black-level", "32768")
check_results(32768, printed, WHOLE, [])

# A pull may go beyond the reach. The folder is shared with refocus, whose views are woven below.
keys = ["--key", "1:-21", "--key", "3:28", "--reach", "1"]
printed = run("shot", *["raw.ppm"] * 3, "--white", "white.ppm", "--out", "out", *keys)
assert printed.endswith("frame 1: focus -21\nframe 2: focus 3\nframe 3: focus 28\n"), printed
views, weight = aperture(0)
for number, focus in [(1, -21), (2, 3), (3, 28)]:
    assert contents(f"out/shot-{number:06}.ppm") == whole_picture(views, weight, 0, focus)

run("weave", "--from", "out", "--out", "woven.ppm")
woven = picture(ACROSS * SPACING, DOWN * SPACING, complete)
assert contents("woven.ppm") == woven

# A pipe gets the same bytes, even if most of the views can't be kept open.
to_pipe = 'ulimit -n 100; "$PROGRAM" weave --from out --out /dev/stdout'
assert subprocess.check_output(to_pipe, shell=True, env={**os.environ, "STET_CORES": "4"}) == woven
