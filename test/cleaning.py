#!/usr/bin/env python3
"""Cleans README.md's raw scan with the built program, and times the cleaning of two million points."""
import math
import pathlib
import re
import subprocess
import sys

from timing import timed_run

EXAMPLES = pathlib.Path(__file__).resolve().parent.parent / "examples"


def numbers(pattern, text):
    return [float(number.replace(",", "")) for number in re.search(pattern, text).groups()]


def check_raw_example():
    crag = subprocess.check_output([sys.executable, EXAMPLES / "crag.py", "200000"])
    raw = subprocess.check_output([sys.executable, EXAMPLES / "raw.py"], input=crag)
    pathlib.Path("raw.xyz").write_bytes(raw)
    cleaning = "--keep :,:,-1.4: --cut -14:-12,15:17,:0 --strays 120 --thin 150"
    summary, _ = timed_run(f"raw.xyz 50 {cleaning} --max-gap 600 --mesh raw.obj")

    # The plane and the levels are the clean crag's, as test/large.py has them.
    strike, dip = numbers(r"strike ([\d.]+)°, dip ([\d.]+)° SE", summary)
    assert abs(strike - 45) < 1.5 and abs(dip - 82) < 0.5 and "with 26 levels" in summary, summary

    scanned = [tuple(map(float, line.split())) for line in raw.splitlines()[1:]]
    left_out = numbers(r"clean: (\S+) cropped, (\S+) stray, (\S+) thinned\nmesh:", summary)
    kept, total = numbers(r"Cleaned: (\S+) of (\S+) points kept", pathlib.Path("map.svg").read_text())
    assert kept + sum(left_out) == total == len(scanned)

    rows = [line.split() for line in pathlib.Path("raw.obj").read_text().splitlines()]
    vertices = [tuple(map(float, row[1:])) for row in rows if row[0] == "v"]
    corners = {int(corner) - 1 for row in rows if row[0] == "f" for corner in row[1:]}
    assert len(vertices) == total and max(map(math.dist, vertices, scanned)) <= 0.00001
    assert len(corners) == kept
    assert all(scanned[i][2] >= -1.4 and scanned[i] != (0, 0, 0) for i in corners)


def check_time(name, lines, distances):
    with open(name, "w") as scan:
        scan.writelines(lines)
    _, plain = timed_run(f"{name} 10000")
    for strays, thin in distances:
        arguments = f"{name} 10000 --cut 99:,:,: --strays {strays} --thin {thin}"
        _, cleaned = timed_run(arguments)
        if cleaned > 3 * plain:  # The machine's load may have changed, so both are timed again.
            (_, plain), (_, cleaned) = timed_run(f"{name} 10000"), timed_run(arguments)
        assert cleaned <= 3 * plain, f"{name} took {cleaned} s for {plain} s, at {strays} and {thin} mm"


def half_missed():
    """A wall with a point every 10 mm, and as many missed returns."""
    for i in range(1_000_000):
        yield f"{i % 1000 / 100} {10 + i * i % 5 / 1000} {i // 1000 / 100}\n0 0 0\n"


def crowd_out_of_reach():
    """A crowd of distinct places, 0.2 mm wide, and a cage of points that are 1.01 m from it."""
    for i in range(2_000_000):
        yield f"{i % 200}e-6 {i // 200 % 50}e-6 {i // 10_000}e-6\n"
    for i in range(150):
        up, turn = (i + 0.5) / 75 - 1, i * 2.39996
        across = math.sqrt(1 - up * up)
        yield f"{1.01 * across * math.cos(turn)} {1.01 * across * math.sin(turn)} {1.01 * up}\n"


check_raw_example()
check_time("half.xyz", half_missed(), [(11, 0.001), (15, 50), (9_000, 0.001), (1_000_000, 1_000_000)])
check_time("crowd.xyz", crowd_out_of_reach(), [(0.001, 0.001), (1_000, 0.001)])
