#!/usr/bin/env python3
"""Runs the built program on film-sized scenes with many sealed areas."""
from helpers import HEIGHT, WIDTH, frame, gone_in, run

# Boxes of many sizes and the area behind a wall each lose a fifth in each of five frames.
boxes = [(x, y, 5 + (x + y) % 23) for x in range(10, 1200, 31) for y in range(10, 1040, 37)]
outlines = [
    f"barrier line 1 {x} {y} {x + side} {y} {x + side} {y + side} {x} {y + side} {x} {y}"
    for x, y, side in boxes
]
areas = [(x + 1, y + 1, side - 1, side - 1) for x, y, side in boxes] + [(1301, 0, 619, HEIGHT)]
open_pixels = WIDTH * HEIGHT - sum(width * height for _, _, width, height in areas)
schedule = ["frames 7", f"at 1 {open_pixels}px", "at 6 unprotected"]
for grain in ["frost", "smoke", "paper"]:
    layout = [f"grain {grain}", "start point 0 0", "barrier line 1 1300 0 1300 1079"]
    assert run(schedule + layout + outlines)[-1] == "sealed areas: frames 2 to 6"
    for fifths in range(6):
        mask = frame(1 + fifths)
        for area in areas:
            size = area[2] * area[3]
            assert abs(gone_in(mask, *area) - size * fifths / 5) <= 2 + size / 500, (grain, area)
