"""A pretend lens-array camera. `python3 test/camera.py` writes raw.ppm and white.ppm.

The scene has a checked wall at the back, a striped post in the middle and a target in front. The
scripts in this folder import it too.
"""
import math
import random

SPACING, OFFSET_X, OFFSET_Y = 9, 4, 6
WIDTH, HEIGHT = 240, 160  # of a view
MARGIN = 16  # how far the scene goes on beyond the middle view


def wall(x, y):
    return (235, 225, 200) if (x // 10 + y // 10) % 2 else (70, 110, 150)


def post(x, y):
    if 112 <= x < 144:
        return (250, 210, 60) if (x + y) // 5 % 2 else (40, 40, 40)


def target(x, y):
    radius = math.hypot(x - 60, y - 90)
    if radius < 44:
        return (250, 250, 245) if radius // 4 % 2 else (200, 40, 45)


# From back to front, each with its focus. No focus that is nearer to 0 gives the same shifts.
LAYERS = [(wall, -8), (post, 0), (target, 12)]


def light(column, row, spacing):
    """The share of the light that reaches this place in a cluster."""
    middle = (spacing - 1) / 2
    return max(0.0, 1 - 0.9 * (math.hypot(column - middle, row - middle) / (spacing / 2)) ** 2)


def runs(paint):
    """For each row of a layer, its bytes and the stretch of them that's opaque."""
    rows = []
    for y in range(-MARGIN, HEIGHT + MARGIN):
        colors = [paint(x, y) for x in range(-MARGIN, WIDTH + MARGIN)]
        opaque = [i for i, color in enumerate(colors) if color] or [0, -1]
        data = bytes(value for color in colors for value in color or (0, 0, 0))
        rows.append((data, opaque[0], opaque[-1] + 1))
    return rows


def view_row(layers, column, row, y):
    line = bytearray(3 * WIDTH)
    for rows, focus in layers:
        dx, dy = (round(focus * (place - SPACING // 2) / SPACING) for place in (column, row))
        data, start, end = rows[y - dy + MARGIN]
        left = MARGIN - dx
        start, end = max(start, left), min(end, left + WIDTH)
        if start < end:
            line[3 * (start - left) : 3 * (end - left)] = data[3 * start : 3 * end]
    return line


def shoot(path, layers):
    """Saves a frame, with sensor noise, and with a part of a cluster along each edge."""
    layers = [(runs(paint), focus) for paint, focus in layers]
    rng = random.Random(path)
    grain = bytes(value % 8 for value in range(256))
    rows = []
    for row in range(SPACING):
        shares = [0.96 * light(column, row, SPACING) for column in range(SPACING)]
        rows.append([bytes(int(value * share) for value in range(256)) for share in shares])

    lines = []
    for y in range(HEIGHT):
        for row, dimmers in enumerate(rows):
            line = bytearray(3 * WIDTH * SPACING)
            for column, dimmer in enumerate(dimmers):
                seen = view_row(layers, column, row, y).translate(dimmer)
                for channel in range(3):
                    line[3 * column + channel :: 3 * SPACING] = seen[channel::3]
            lines.append(line[-3 * OFFSET_X :] + line + line[:6])

    lines = lines[-OFFSET_Y:] + lines + lines[:3]
    clean = b"".join(lines)
    # No byte is over 248, so adding the two as huge numbers never carries.
    noise = rng.randbytes(len(clean)).translate(grain)
    noisy = int.from_bytes(clean, "big") + int.from_bytes(noise, "big")
    with open(path, "wb") as file:
        file.write(b"P6\n%d %d\n255\n" % (len(lines[0]) // 3, len(lines)))
        file.write(noisy.to_bytes(len(clean), "big"))


def shoot_both():
    shoot("raw.ppm", LAYERS)
    shoot("white.ppm", [(lambda x, y: (255, 255, 255), 0)])


if __name__ == "__main__":
    shoot_both()
