#!/usr/bin/env python3
"""Checks the rules on the files that the built program writes, at a film's size, in each grain."""
import os
import shutil
import subprocess
import sys
from array import array

WIDTH, HEIGHT, FRAMES = 1920, 1080, 8
AREA = WIDTH * HEIGHT
SCENE = f"""
size {WIDTH} {HEIGHT}
frames {FRAMES}
start point 100 900
barrier line 1 1700 0 1700 1079
protect rectangle 800 300 400 500
protect rectangle 900 400 200 100
at 2 10%
at 4 1000000px
at 5 unprotected
at 7 2063600px
"""
GONE = [103680, 207360, 603680, 1000000, 1873600, 1968600, 2063600, AREA]


def samples(path, white):
    with open(path, "rb") as file:
        magic, size, top, data = file.read().split(b"\n", 3)
    assert (magic, size, top) == (b"P6", b"%d %d" % (WIDTH, HEIGHT), b"%d" % white)
    values = array("B" if white == 255 else "H", data)
    if sys.byteorder == "little":
        values.byteswap()
    assert len(values) == 3 * AREA and values[0::3] == values[1::3] == values[2::3]
    return values[0::3]


def gone_in(mask, x, y, width, height):
    rows = range(y * WIDTH + x, (y + height) * WIDTH + x, WIDTH)
    return sum(mask[at : at + width].count(0) for at in rows)


for grain in ["frost", "smoke", "paper"]:
    with open("scene", "w") as file:
        file.write(f"{SCENE}grain {grain}\n")
    subprocess.run([os.environ["PROGRAM"], "scene", "masks"], check=True, stdout=subprocess.DEVNULL)
    master = samples("masks/master.ppm", 65535)
    for frame, gone in enumerate(GONE, 1):
        mask = samples(f"masks/frame_{frame:05}.ppm", 255).tobytes()
        assert mask.count(0) == gone

        # Every frame is a threshold of one master, so no pixel returns.
        wipe = [0 if gray * FRAMES < frame * 65536 else 255 for gray in range(65536)]
        assert mask == bytes(map(wipe.__getitem__, master))

        # The face has 200,000 pixels, and the last 20,000 of them are its eyes.
        assert gone_in(mask, 800, 300, 400, 500) == max(gone - (AREA - 200000), 0)
        assert gone_in(mask, 900, 400, 200, 100) == max(gone - (AREA - 20000), 0)
        assert gone_in(mask, 1701, 0, 219, HEIGHT) == (0 if frame < 5 else 219 * HEIGHT)

    # They all count as masks, so a smaller dissolve replaces them.
    with open("scene", "w") as file:
        file.write("size 1 1\nframes 1\nstart point 0 0\n")
    subprocess.run([os.environ["PROGRAM"], "scene", "masks"], check=True, stdout=subprocess.DEVNULL)
    assert sorted(os.listdir("masks")) == ["frame_00001.ppm", "master.ppm"]
    shutil.rmtree("masks")
