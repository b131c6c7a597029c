#!/usr/bin/env python3
"""Runs the built program on a 4K matte at several sizes, and on the painted sample."""
import random
from fractions import Fraction
from math import ceil, floor

from helpers import example, frame, run, run_file

WIDTH, HEIGHT = 3840, 2160


def span(at, size, new_size):
    return range(floor(Fraction(at * new_size, size)), ceil(Fraction((at + 1) * new_size, size)))


# A thin wall, the corners and some specks are painted, just above half of the deepest color.
rng = random.Random(1)
paint = [(2999, y) for y in range(HEIGHT)] + [(0, 0), (WIDTH - 1, HEIGHT - 1)]
paint += [(rng.randrange(WIDTH), rng.randrange(HEIGHT)) for _ in range(3000)]
values = bytearray(b"\x7f\xff\x7f\xff\x80\x00" * (WIDTH * HEIGHT))
for x, y in paint:
    at = 6 * (y * WIDTH + x)
    values[at : at + 2] = b"\x80\x00"
with open("matte.ppm", "wb") as file:
    file.write(b"P6 %d %d 65535\n" % (WIDTH, HEIGHT) + values)

for width, height in [(WIDTH, HEIGHT), (320, 180), (1001, 563), (4096, 100)]:
    lines = ["frames 2", "start point 9 9", "protect specks: matte matte.ppm", "at 1 0% of specks"]
    run(lines, size=(width, height))
    expected = bytearray(width * height)
    for x, y in paint:
        for row in span(y, HEIGHT, height):
            for column in span(x, WIDTH, width):
                expected[row * width + column] = 255
    assert frame(1, (width, height)) == expected

# The sample holds the whole face, and then just the eye. Each of its matte's pixels covers 100.
report = run_file(example("painted.scene"))
assert report[-2:] == [
    "protected shape face on line 9: frames 31 to 40",
    "protected shape eye on line 10: frames 45 to 48",
]
with open(example("her face.pgm")) as file:
    painted = "".join(file.readlines()[4:]).count("1")
left = {number: frame(number, (960, 540)) for number in [26, 30, 40, 44]}
assert left[26] == left[30] and left[30].count(255) == 100 * painted
eye = bytes(
    255 * (((x - 565) * 10) ** 2 + ((y - 245) * 26) ** 2 <= 260**2)
    for y in range(540)
    for x in range(960)
)
assert left[40] == left[44] == eye
