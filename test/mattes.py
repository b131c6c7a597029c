#!/usr/bin/env python3
"""Runs the built program on a 4K matte at several sizes, and on the painted sample."""
import os
import random
import subprocess
from fractions import Fraction
from math import ceil, floor

WIDTH, HEIGHT = 3840, 2160
EXAMPLES = os.path.join(os.path.dirname(os.path.abspath(__file__)), "..", "examples")


def run(scene):
    return subprocess.check_output([os.environ["PROGRAM"], scene, "masks"], text=True)


def left_in(frame):
    with open(f"masks/frame_{frame:05}.ppm", "rb") as file:
        return file.read().split(b"\n", 3)[3][0::3]


def span(at, size, new_size):
    return range(floor(Fraction(at * new_size, size)), ceil(Fraction((at + 1) * new_size, size)))


# A thin wall, the corners and some specks are painted, just above half of the deepest color.
rng = random.Random(1)
paint = [(2999, y) for y in range(HEIGHT)] + [(0, 0), (WIDTH - 1, HEIGHT - 1)]
paint += [(rng.randrange(WIDTH), rng.randrange(HEIGHT)) for _ in range(3000)]
values = bytearray(b"\x7f\xff\x7f\xff\x80\x00" * (WIDTH * HEIGHT))
for x, y in paint:
    at = 6 * (y * WIDTH + x)
    values[at : at + 2] = b"\x80\x00"
with open("matte.ppm", "wb") as file:
    file.write(b"P6 %d %d 65535\n" % (WIDTH, HEIGHT) + values)

for width, height in [(WIDTH, HEIGHT), (320, 180), (1001, 563), (4096, 100)]:
    with open("scene", "w") as file:
        file.write(f"size {width} {height}\nframes 2\nstart point 9 9\n")
        file.write("protect specks: matte matte.ppm\nat 1 0% of specks\n")
    run("scene")
    expected = bytearray(width * height)
    for x, y in paint:
        for row in span(y, HEIGHT, height):
            for column in span(x, WIDTH, width):
                expected[row * width + column] = 255
    assert left_in(1) == expected

# The sample holds the whole face, and then just the eye. Each of its matte's pixels covers 100.
report = run(os.path.join(EXAMPLES, "painted.scene"))
assert report.splitlines()[-2:] == [
    "protected shape face on line 9: frames 31 to 40",
    "protected shape eye on line 10: frames 45 to 48",
]
with open(os.path.join(EXAMPLES, "her face.pgm")) as file:
    painted = "".join(file.readlines()[4:]).count("1")
assert left_in(26) == left_in(30) and left_in(30).count(255) == 100 * painted
eye = bytes(
    255 * (((x - 565) * 10) ** 2 + ((y - 245) * 26) ** 2 <= 260**2)
    for y in range(540)
    for x in range(960)
)
assert left_in(40) == left_in(44) == eye
