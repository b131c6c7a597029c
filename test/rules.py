#!/usr/bin/env python3
"""Checks the rules on the files that the built program writes, at a film's size, in each grain."""
import os
import shutil

from helpers import HEIGHT, WIDTH, frame, gone_in, grays, run

FRAMES = 8
AREA = WIDTH * HEIGHT
SCENE = f"""
frames {FRAMES}
start point 100 900
barrier line 1 1700 0 1700 1079
protect rectangle 800 300 400 500
protect rectangle 900 400 200 100
at 2 10%
at 4 1000000px
at 5 unprotected
at 7 2063600px
"""
GONE = [103680, 207360, 603680, 1000000, 1873600, 1968600, 2063600, AREA]

for grain in ["frost", "smoke", "paper"]:
    run([SCENE, f"grain {grain}"])
    master = grays("masks/master.ppm", (WIDTH, HEIGHT), 65535)
    for number, gone in enumerate(GONE, 1):
        mask = frame(number)
        assert mask.count(0) == gone

        # Every frame is a threshold of one master, so no pixel returns.
        wipe = [0 if gray * FRAMES < number * 65536 else 255 for gray in range(65536)]
        assert mask == bytes(map(wipe.__getitem__, master))

        # The face has 200,000 pixels, and the last 20,000 of them are its eyes.
        assert gone_in(mask, 800, 300, 400, 500) == max(gone - (AREA - 200000), 0)
        assert gone_in(mask, 900, 400, 200, 100) == max(gone - (AREA - 20000), 0)
        assert gone_in(mask, 1701, 0, 219, HEIGHT) == (0 if number < 5 else 219 * HEIGHT)

    # They all count as masks, so a smaller dissolve replaces them.
    run(["frames 1", "start point 0 0"], size=(1, 1))
    assert sorted(os.listdir("masks")) == ["frame_00001.ppm", "master.ppm"]
    shutil.rmtree("masks")
