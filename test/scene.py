#!/usr/bin/env python3
"""Marks each of the three things in camera.py's scene, and checks that it's brought into focus."""
import os
import subprocess
import sys

sys.dont_write_bytecode = True
import camera

camera.shoot_both()
for area, (_, focus) in zip(["170,20,50,50", "118,20,20,50", "40,70,40,40"], camera.LAYERS):
    command = [os.environ["PROGRAM"], "refocus", "raw.ppm", "white.ppm", "-o", "out", "-a", area]
    printed = subprocess.check_output(command, text=True)
    assert printed == (
        "spacing: 9x9\noffset: 4,6\nviews: 81 of 240x160 pixels\nbright views: 37\n"
        f"area: {area}\nfocus: {focus} (tried -18 to 18)\n"
    ), printed
