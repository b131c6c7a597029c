"""What the scripts share: running the built program, and reading the masks that it saves."""
import os
import subprocess
import sys
from array import array

WIDTH, HEIGHT = 1920, 1080
PROJECT = os.path.join(os.path.dirname(os.path.abspath(__file__)), "..")


def example(name):
    return os.path.join(PROJECT, "examples", name)


def run_file(scene, folder="masks"):
    """Returns the lines of the report, and fails if the scene is refused."""
    report = subprocess.check_output([os.environ["PROGRAM"], scene, folder], text=True)
    assert report.endswith("\n")
    return report.splitlines()


def run(lines, folder="masks", size=(WIDTH, HEIGHT)):
    """Runs a scene of this size, which has these lines after its first."""
    with open("scene", "w") as file:
        file.writelines(f"{line}\n" for line in ["size %d %d" % size, *lines])
    return run_file("scene", folder)


def grays(path, size, white):
    """Returns a value for each pixel, after checking the picture's form."""
    with open(path, "rb") as file:
        *header, data = file.read().split(b"\n", 3)
    assert header == [b"P6", b"%d %d" % size, b"%d" % white]
    values = array("B" if white == 255 else "H", data)
    if sys.byteorder == "little":
        values.byteswap()
    assert len(values) == 3 * size[0] * size[1] and values[0::3] == values[1::3] == values[2::3]
    return values[0::3]


def frame(number, size=(WIDTH, HEIGHT)):
    """Has a byte for each pixel, which is 0 if it's gone and 255 if it's left."""
    return grays(f"masks/frame_{number:05}.ppm", size, 255).tobytes()


def gone_in(mask, x, y, width, height):
    """Counts what's gone in a rectangle of a frame that's WIDTH across."""
    rows = range(y * WIDTH + x, (y + height) * WIDTH + x, WIDTH)
    return sum(mask[at : at + width].count(0) for at in rows)
