#!/usr/bin/env python3
"""Maps two million scattered points with the built program, with a --max-gap that leaves many holes."""
import math
import os
import random

from timing import timed_run


def size_and_time(options):
    """Returns the map's size in MB, and the processor's time."""
    _, time = timed_run(f"scattered.xyz {options}", timeout=120)
    return os.path.getsize("map.svg") / 1e6, time


random.seed(1)
with open("scattered.xyz", "w") as scan:
    for _ in range(2_000_000):
        east, up = random.uniform(-9, 9), random.uniform(0, 12)
        scan.write(f"{east:.4f} {25 + 0.7 * math.sin(east / 2) * math.cos(up / 3):.4f} {up:.4f}\n")

(coarse, _), (coarse_with_holes, _) = size_and_time("50"), size_and_time("50 --max-gap 20")
(fine, plain_time), (fine_with_holes, time) = size_and_time("10"), size_and_time("10 --max-gap 20")
assert fine_with_holes < 100, f"the map is {fine_with_holes} MB"
assert fine_with_holes - fine < 1.2 * (coarse_with_holes - coarse)
assert time < 4 * plain_time, f"it took {time} s, and {plain_time} s without holes"
