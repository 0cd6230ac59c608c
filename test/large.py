#!/usr/bin/env python3
"""Runs the built program on large scans, and checks its files with none of its own code."""
import math
import os
import pathlib
import re
import struct
import subprocess
import sys
from xml.etree import ElementTree

SVG = "{http://www.w3.org/2000/svg}"
CRAG = pathlib.Path(__file__).resolve().parent.parent / "examples" / "crag.py"


def run(*arguments):
    command = [os.environ["PROGRAM"], *arguments, "-o", "map.svg"]
    return subprocess.run(command, check=True, capture_output=True, text=True, timeout=60).stderr


def rows(path, kind, convert):
    with open(path) as lines:
        return [tuple(map(convert, line.split()[1:])) for line in lines if line.startswith(kind)]


def check_mesh():
    with open("crag.xyz") as lines:
        next(lines)
        scanned = [tuple(map(float, line.split())) for line in lines]
    vertices, faces = rows("crag.obj", "v ", float), rows("crag.obj", "f ", int)
    assert len(vertices) == len(scanned)
    assert max(map(math.dist, vertices, scanned)) <= 0.00001
    assert all(len(set(face)) == 3 for face in faces)
    assert {corner for face in faces for corner in face} == set(range(1, len(scanned) + 1))

    # The triangles make one sheet with no holes: no side is used twice the same way round, and
    # Euler's formula holds.
    sides = {(face[i - 1], face[i]) for face in faces for i in range(3)}
    assert len(sides) == 3 * len(faces)
    rim = sum((b, a) not in sides for a, b in sides)
    assert len(faces) == 2 * len(vertices) - rim - 2


def check_stl():
    vertices, faces = rows("crag.obj", "v ", float), rows("crag.obj", "f ", int)
    rounded = [struct.unpack("<3f", struct.pack("<3f", *vertex)) for vertex in vertices]
    saved = pathlib.Path("crag.stl").read_bytes()
    assert saved[:84] == b"relief mesh, unit m".ljust(80) + struct.pack("<I", len(faces))
    assert len(saved) == 84 + 50 * len(faces)
    for face, record in zip(faces, struct.iter_unpack("<12fH", saved[84:])):
        (east, north, up), a, b, c = (record[i : i + 3] for i in range(0, 12, 3))
        assert [a, b, c] == [rounded[corner - 1] for corner in face] and record[12] == 0
        assert abs(math.hypot(east, north, up) - 1) < 1e-6
        for end in b, c:
            along = east * (end[0] - a[0]) + north * (end[1] - a[1]) + up * (end[2] - a[2])
            assert abs(along) < 1e-6 * math.dist(a, end)


def check_map():
    root = ElementTree.parse("map.svg").getroot()
    groups = root.findall(f"{SVG}g[@class='level']")
    levels = [float(group.find(f"{SVG}title").text.removesuffix(" mm")) for group in groups]
    assert levels == list(range(-550, 701, 50)), levels

    # As seen from the scanner, the belly is on the left and the scoop is on the right.
    def xs(level):
        path = groups[levels.index(level)].find(f"{SVG}path[@class='contour']").get("d")
        return [float(x) for x in re.findall(r"([\d.]+),", path)]

    assert max(xs(500)) < float(root.get("width")) / 2 < min(xs(-500))


with open("crag.xyz", "w") as scan:
    subprocess.run([sys.executable, CRAG, "500000"], stdout=scan, check=True)
summary = run("crag.xyz", "50", "--mesh", "crag.obj")
strike, dip = map(float, re.search(r"strike ([\d.]+)°, dip ([\d.]+)° SE", summary).groups())
assert abs(strike - 45) < 1.5 and abs(dip - 82) < 0.5, summary
check_mesh()
check_map()

# As STL, the triangles and the map are the same.
drawn = pathlib.Path("map.svg").read_bytes()
assert run("crag.xyz", "50", "--mesh", "crag.stl") == summary.replace(" points\n", " points, saved as STL\n")
assert pathlib.Path("map.svg").read_bytes() == drawn
check_stl()

# Nearly as many levels as are allowed are drawn, and a million are refused with the map untouched.
assert re.search(r"with 9\d\d levels", run("crag.xyz", "1.3"))
drawn = pathlib.Path("map.svg").read_bytes()
try:
    sys.exit("expected a refusal, but got: " + run("crag.xyz", "0.001"))
except subprocess.CalledProcessError as refusal:
    assert refusal.returncode == 2 and re.search(r"1,2\d\d,\d{3} levels", refusal.stderr), refusal.stderr
assert pathlib.Path("map.svg").read_bytes() == drawn

# Two long columns would take quadratic time if the points went in as they come. The file's name
# has to be escaped for the map to parse.
with open("<a&b>.xyz", "w") as scan:
    scan.writelines(f"{i % 2} 10 {i // 2 / 1000}\n" for i in range(400_000))
assert "399,998 triangles" in run("<a&b>.xyz", "50")
assert ElementTree.parse("map.svg").find(f"{SVG}title").text == "Relief of <a&b>.xyz"
