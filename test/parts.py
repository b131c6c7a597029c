#!/usr/bin/env python3
"""Runs the built program on the sample with two eyes, and on a film-sized shape in many parts."""
import filecmp
import os
import random
import subprocess

WIDTH, HEIGHT = 1920, 1080
EXAMPLES = os.path.join(os.path.dirname(os.path.abspath(__file__)), "..", "examples")


def run(scene, folder):
    return subprocess.check_output([os.environ["PROGRAM"], scene, folder], text=True).splitlines()


def left_in(frame):
    with open(f"sample/frame_{frame:05}.ppm", "rb") as file:
        return file.read().split(b"\n", 3)[3][0::3]


def save_matte(name, rectangles):
    values = bytearray(WIDTH * HEIGHT)
    for x, y, width, height in rectangles:
        for at in range(y * WIDTH + x, (y + height) * WIDTH + x, WIDTH):
            values[at : at + width] = b"\x01" * width
    with open(name, "wb") as file:
        file.write(b"P5 %d %d 1\n" % (WIDTH, HEIGHT) + values)


def run_with_leaves(shapes, folder):
    with open("scene", "w") as file:
        file.write(f"size {WIDTH} {HEIGHT}\nframes 6\nstart point 9 9\nat 4 37.5% of leaves\n")
        file.writelines(f"protect leaves: {shape}\n" for shape in shapes)
        file.write("protect circle 900 500 200\n")
    return run("scene", folder)


# The sample holds just the two eyes, and then loses half of the pair.
report = run(os.path.join(EXAMPLES, "eyes.scene"), "sample")
assert report[-2:] == [
    "protected shape face on line 6: frames 27 to 36",
    "protected shape eyes on lines 7, 8: frames 41 to 48",
]
eyes = bytes(
    255 * any(((x - middle) * 10) ** 2 + ((y - 280) * 22) ** 2 <= 220**2 for middle in (560, 640))
    for y in range(540)
    for x in range(960)
)
assert left_in(36) == left_in(40) == eyes
assert 2 * left_in(44).count(255) == eyes.count(255)

# Thousands of parts that overlap, typed and painted, give the same files as one matte.
rng = random.Random(1)
leaves = [
    (rng.randrange(WIDTH - 20), rng.randrange(HEIGHT - 20), rng.randint(1, 20), rng.randint(1, 20))
    for _ in range(10_000)
]
save_matte("some.pgm", leaves[:1000])
save_matte("all.pgm", leaves)
parts = ["matte some.pgm"] + ["rectangle %d %d %d %d" % leaf for leaf in leaves[1000:]]
in_parts = run_with_leaves(parts, "parts")
whole = run_with_leaves(["matte all.pgm"], "whole")
lines = ", ".join(str(line) for line in range(5, 5 + len(parts)))
assert in_parts[:-1] == [line.replace("on line 5:", f"on lines {lines}:") for line in whole[:-1]]
names = os.listdir("whole")
assert len(names) == 7 and filecmp.cmpfiles("parts", "whole", names, shallow=False)[0] == names
