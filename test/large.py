#!/usr/bin/env python3
"""Takes an 8K frame of 16-bit color noise through both commands, and compares it byte for byte."""
import os
import random
import subprocess
import sys
import time

sys.dont_write_bytecode = True
import camera

WIDTH, HEIGHT, SPACING, LEFT, TOP, PIXEL = 7680, 4320, 14, 5, 11, 6
ACROSS, DOWN = (WIDTH - LEFT) // SPACING, (HEIGHT - TOP) // SPACING


def picture(width, height, rows):
    return b"P6\n%d %d\n65535\n" % (width, height) + b"".join(rows)


def white_row(row):
    shares = [camera.light((x - LEFT) % SPACING, row, SPACING) for x in range(WIDTH)]
    return b"".join(int(60000 * share).to_bytes(2, "big") * 3 for share in shares)


def run(*arguments):
    start = time.monotonic()
    printed = subprocess.check_output([os.environ["PROGRAM"], *arguments], text=True)
    print(f"{arguments[0]} took {time.monotonic() - start:.2f} s")
    return printed


def contents(path):
    with open(path, "rb") as file:
        return file.read()


rng = random.Random(1)
raw = [rng.randbytes(WIDTH * PIXEL) for _ in range(HEIGHT)]
white = [white_row(row) for row in range(SPACING)]
with open("raw.ppm", "wb") as file:
    file.write(picture(WIDTH, HEIGHT, raw))
with open("white.ppm", "wb") as file:
    file.write(picture(WIDTH, HEIGHT, (white[(y - TOP) % SPACING] for y in range(HEIGHT))))

printed = run("refocus", "raw.ppm", "white.ppm", "--out", "out")
assert printed.startswith("spacing: 14x14\noffset: 5,11\nviews: 196 of 548x307 pixels\n"), printed

complete = [row[LEFT * PIXEL :][: ACROSS * SPACING * PIXEL] for row in raw[TOP:][: DOWN * SPACING]]
starts = range(13 * PIXEL, len(complete[0]), SPACING * PIXEL)
view = (row[at : at + PIXEL] for row in complete[2::SPACING] for at in starts)
assert contents("out/views/view-02-13.ppm") == picture(ACROSS, DOWN, view)

run("weave", "--from", "out", "--out", "woven.ppm")
woven = picture(ACROSS * SPACING, DOWN * SPACING, complete)
assert contents("woven.ppm") == woven

# A pipe gets the same bytes, even if most of the views can't be kept open.
to_pipe = 'ulimit -n 100; "$PROGRAM" weave --from out --out /dev/stdout'
assert subprocess.check_output(to_pipe, shell=True, env={**os.environ, "STET_CORES": "4"}) == woven
