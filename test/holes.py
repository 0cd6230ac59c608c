#!/usr/bin/env python3
"""Maps two million scattered points with the built program, with a --max-gap that leaves many holes."""
import math
import os
import random
import subprocess


def children_time():
    return os.times().children_user + os.times().children_system


def run(arguments):
    """Returns the map's size in MB, and the processor's time, which a busy machine changes little."""
    before = children_time()
    command = [os.environ["PROGRAM"], "scattered.xyz", *arguments.split(), "-o", "map.svg"]
    subprocess.run(command, check=True, capture_output=True, timeout=120)
    return os.path.getsize("map.svg") / 1e6, children_time() - before


random.seed(1)
with open("scattered.xyz", "w") as scan:
    for _ in range(2_000_000):
        east, up = random.uniform(-9, 9), random.uniform(0, 12)
        scan.write(f"{east:.4f} {25 + 0.7 * math.sin(east / 2) * math.cos(up / 3):.4f} {up:.4f}\n")

(coarse, _), (coarse_with_holes, _) = run("50"), run("50 --max-gap 20")
(fine, plain_time), (fine_with_holes, time) = run("10"), run("10 --max-gap 20")
assert fine_with_holes < 100, f"the map is {fine_with_holes} MB"
assert fine_with_holes - fine < 1.2 * (coarse_with_holes - coarse)
assert time < 4 * plain_time, f"it took {time} s, and {plain_time} s without holes"
