#!/usr/bin/env python3
"""Checks that README.md shows the first sample in full, and just what it prints."""
import os

from helpers import PROJECT, example, run_file

with open(os.path.join(PROJECT, "README.md"), encoding="utf-8") as file:
    paragraphs = file.read().split("\n\n")
with open(example("first.scene")) as file:
    scene = file.read().splitlines()

for lines in [scene, run_file(example("first.scene"))]:
    assert "\n".join(f"    {line}" for line in lines) in paragraphs, lines
