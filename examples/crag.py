"""Prints a made-up scan of a crag: python3 examples/crag.py [ABOUT_THIS_MANY_POINTS]

The crag is 18 m wide and up to 12 m high. It faces south-east, dips at 82 degrees, and stands 25 m
from the scanner. It has a belly at the lower left, a scoop on the right, a ledge and a crack.
"""
import math
import random
import sys


def mound(x, y, width, height):
    return math.exp(-((x / width) ** 2) - (y / height) ** 2)


def relief(x, y):
    return (
        0.75 * mound(x + 4.5, y - 3.5, 2.4, 1.8)
        - 0.65 * mound(x - 4.0, y - 4.5, 2.0, 2.6)
        + 0.35 * mound(x - 1.0, y - 8.2 - 0.12 * x, 6.0, 0.55)
        - 0.30 * mound(x + 0.8 - 0.15 * y - 0.3 * math.sin(y), y - 4.0, 0.35, 5.0)
        + 0.05 * math.sin(1.7 * x + 0.9 * y) * math.cos(1.3 * y - 0.6 * x)
    )


def skyline(x):
    return 10.6 + 0.9 * math.sin(0.7 * x + 2.8) + 0.4 * math.sin(1.9 * x)


facing, dip = math.radians(135), math.radians(82)
out = (math.sin(facing) * math.sin(dip), math.cos(facing) * math.sin(dip), math.cos(dip))
right = (-math.cos(facing), math.sin(facing), 0.0)
up = (-math.sin(facing) * math.cos(dip), -math.cos(facing) * math.cos(dip), math.sin(dip))
foot = (-25 * math.sin(facing), -25 * math.cos(facing), -1.5)

random.seed(1)
step = math.sqrt(18 * 10.6 / (int(sys.argv[1]) if len(sys.argv) > 1 else 20_000))
print("east north up")
for column in range(int(18 / step) + 1):
    x = column * step - 9
    for row in range(int(skyline(x) / step) + 1):
        y = row * step
        depth = relief(x, y) + random.gauss(0, 0.002)
        print(*(f"{foot[i] + x * right[i] + y * up[i] + depth * out[i]:.4f}" for i in range(3)))
