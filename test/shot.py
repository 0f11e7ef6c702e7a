#!/usr/bin/env python3
"""Takes 5,000 frames through `shot` with 256 open files, and compares them with `refocus`."""
import math
import os
import random
import resource
import subprocess
from fractions import Fraction

# Such a frame is too large to be read whole, so it's open while it's used.
FRAMES, WIDTH, HEIGHT = 5000, 600, 9
HEADER = b"P5\n%d %d\n255\n" % (WIDTH, HEIGHT)


def run(*arguments):
    command = [os.environ["PROGRAM"], *arguments]
    return subprocess.check_output(command, text=True, stderr=subprocess.DEVNULL).splitlines()


def contents(path):
    with open(path, "rb") as file:
        return file.read()


def files_in(folder):
    return {file: contents(f"{folder}/{file}") for file in os.listdir(folder)}


def scores_in(path):
    table = contents(path).decode().split("sharpness\n")[1]
    return {int(line.split()[0]): int(line.split()[1]) for line in table.splitlines()}


def shoot(frames, *options):
    """Returns each frame's focus."""
    printed = run("shot", *frames, "--white", "white.pgm", "--out", "out", *options)
    pictures = [f"shot-{number:06}.pgm" for number in range(1, len(frames) + 1)]
    assert sorted(os.listdir("out")) == pictures + ["shot.txt"]
    assert contents("out/shot.txt").decode().splitlines()[: len(printed)] == printed
    return [int(line.split()[-1]) for line in printed[4:]]


def refocus(frame):
    return int(run("refocus", frame, "white.pgm", "--out", "one")[-1].split()[1])


resource.setrlimit(resource.RLIMIT_NOFILE, (256, 256))
with open("white.pgm", "wb") as file:
    file.write(HEADER + (b"PdP" * 200 + b"dzd" * 200 + b"PdP" * 200) * 3)

rng = random.Random(1)
kinds = [HEADER + rng.randbytes(WIDTH * HEIGHT) for _ in range(7)]
frames = [f"frame-{index}.pgm" for index in range(FRAMES)]
for index, frame in enumerate(frames):
    with open(frame, "wb") as file:
        file.write(kinds[index % 7])

singles = []
for frame in frames[:7]:
    focus = refocus(frame)
    singles.append((focus, scores_in("one/report.txt"), contents("one/refocused.pgm")))

totals = {focus: sum(singles[i % 7][1][focus] for i in range(FRAMES)) for focus in range(-6, 7)}
best = min(totals, key=lambda focus: (-totals[focus], abs(focus), focus))
assert shoot(frames) == [best] * FRAMES and scores_in("out/shot.txt") == totals

# Every frame is a key.
keys = [f"--key={number}:0,0,200,3" for number in range(FRAMES, 0, -1)]
assert shoot(frames, *keys) == [singles[i % 7][0] for i in range(FRAMES)]
for i in range(FRAMES):
    assert contents(f"out/shot-{i + 1:06}.pgm") == singles[i % 7][2], i

line = [65535 - Fraction(2 * 65535 * i, 4000) for i in range(4001)]
pulled = [int(math.copysign(math.ceil(abs(exact) - Fraction(1, 2)), exact)) for exact in line]
assert shoot(frames[:4001], "--key", "1:65535", "--key", "4001:-65535") == pulled

# A shot with the longest name goes beside that one, and a shorter take replaces only itself.
name, earlier = "shot-" + "x" * 59, files_in("out")
for count in [FRAMES, 3]:
    options = ["--name", name, *keys[-count:]]
    run("shot", *frames[:count], "--white", "white.pgm", "--out", "out", *options)
    now = files_in("out")
    assert now.pop(f"{name}.txt").startswith(b"spacing: ")
    assert now == earlier | {f"{name}-{i + 1:06}.pgm": singles[i % 7][2] for i in range(count)}
