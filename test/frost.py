#!/usr/bin/env python3
"""Runs the built program on frost from a large start, at a film's size."""
from helpers import HEIGHT, WIDTH, frame, gone_in, run

# Frost from the whole picture is in each sixteenth of it from the first frame.
run(["frames 2", "at 1 1%", "grain frost", f"start rectangle 0 0 {WIDTH} {HEIGHT}"])
mask = frame(1)
for x in range(0, WIDTH, WIDTH // 4):
    for y in range(0, HEIGHT, HEIGHT // 4):
        assert gone_in(mask, x, y, WIDTH // 4, HEIGHT // 4) > mask.count(0) / 64
