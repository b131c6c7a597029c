#!/usr/bin/env python3
"""Runs the built program on the sample with two eyes, and on a film-sized shape in many parts."""
import filecmp
import os
import random

from helpers import HEIGHT, WIDTH, example, frame, run, run_file


def save_matte(name, rectangles):
    values = bytearray(WIDTH * HEIGHT)
    for x, y, width, height in rectangles:
        for at in range(y * WIDTH + x, (y + height) * WIDTH + x, WIDTH):
            values[at : at + width] = b"\x01" * width
    with open(name, "wb") as file:
        file.write(b"P5 %d %d 1\n" % (WIDTH, HEIGHT) + values)


def run_with_leaves(shapes, folder):
    opening = ["frames 6", "start point 9 9", "at 4 37.5% of leaves"]
    leaves = [f"protect leaves: {shape}" for shape in shapes]
    return run(opening + leaves + ["protect circle 900 500 200"], folder)


# The sample holds just the two eyes, and then loses half of the pair, nearly evenly.
report = run_file(example("eyes.scene"))
assert report[-2:] == [
    "protected shape face on line 8: frames 27 to 36",
    "protected shape eyes on lines 9, 10: frames 41 to 48",
]
eyes = bytes(
    255 * any(((x - middle) * 10) ** 2 + ((y - 280) * 22) ** 2 <= 220**2 for middle in (560, 640))
    for y in range(540)
    for x in range(960)
)
left = {number: frame(number, (960, 540)) for number in [36, 40, 44]}
assert left[36] == left[40] == eyes
assert 2 * left[44].count(255) == eyes.count(255)
left_eye = sum(left[44][row : row + 600].count(255) for row in range(0, 960 * 540, 960))
assert (left_eye, left[44].count(255) - left_eye) == (333, 352)

# Thousands of parts that overlap, typed and painted, give the same files as one matte.
rng = random.Random(1)
leaves = [
    (rng.randrange(WIDTH - 20), rng.randrange(HEIGHT - 20), rng.randint(1, 20), rng.randint(1, 20))
    for _ in range(10_000)
]
save_matte("some.pgm", leaves[:1000])
save_matte("all.pgm", leaves)
parts = ["matte some.pgm"] + ["rectangle %d %d %d %d" % leaf for leaf in leaves[1000:]]
in_parts = run_with_leaves(parts, "parts")
whole = run_with_leaves(["matte all.pgm"], "whole")
lines = ", ".join(str(line) for line in range(5, 5 + len(parts)))
assert in_parts[:-1] == [line.replace("on line 5:", f"on lines {lines}:") for line in whole[:-1]]
names = os.listdir("whole")
assert len(names) == 7 and filecmp.cmpfiles("parts", "whole", names, shallow=False)[0] == names
