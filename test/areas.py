#!/usr/bin/env python3
"""Runs the built program on film-sized scenes with many sealed areas, and with a large start."""
import os
import subprocess

WIDTH, HEIGHT = 1920, 1080


def run(lines):
    with open("scene", "w") as file:
        file.write(f"size {WIDTH} {HEIGHT}\n" + "\n".join(lines))
    return subprocess.check_output([os.environ["PROGRAM"], "scene", "masks"], text=True)


def frame(number):
    with open(f"masks/frame_{number:05}.ppm", "rb") as file:
        return file.read().split(b"\n", 3)[3][0::3]


def gone_in(mask, x, y, width, height):
    rows = range(y * WIDTH + x, (y + height) * WIDTH + x, WIDTH)
    return sum(mask[at : at + width].count(0) for at in rows)


# Boxes of many sizes and the area behind a wall each lose a fifth in each of five frames.
boxes = [(x, y, 5 + (x + y) % 23) for x in range(10, 1200, 31) for y in range(10, 1040, 37)]
outlines = [
    f"barrier line 1 {x} {y} {x + side} {y} {x + side} {y + side} {x} {y + side} {x} {y}"
    for x, y, side in boxes
]
areas = [(x + 1, y + 1, side - 1, side - 1) for x, y, side in boxes] + [(1301, 0, 619, HEIGHT)]
open_pixels = WIDTH * HEIGHT - sum(width * height for _, _, width, height in areas)
schedule = ["frames 7", f"at 1 {open_pixels}px", "at 6 unprotected"]
for grain in ["frost", "smoke", "paper"]:
    layout = [f"grain {grain}", "start point 0 0", "barrier line 1 1300 0 1300 1079"]
    assert run(schedule + layout + outlines).endswith("sealed areas: frames 2 to 6\n")
    for fifths in range(6):
        mask = frame(1 + fifths)
        for area in areas:
            size = area[2] * area[3]
            assert abs(gone_in(mask, *area) - size * fifths / 5) <= 2 + size / 500, (grain, area)

# Frost from the whole picture is in each sixteenth of it from the first frame.
run(["frames 2", "at 1 1%", "grain frost", f"start rectangle 0 0 {WIDTH} {HEIGHT}"])
mask = frame(1)
for x in range(0, WIDTH, WIDTH // 4):
    for y in range(0, HEIGHT, HEIGHT // 4):
        assert gone_in(mask, x, y, WIDTH // 4, HEIGHT // 4) > mask.count(0) / 64
