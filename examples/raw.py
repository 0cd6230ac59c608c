"""Makes the crag's scan raw: python3 examples/crag.py 200000 | python3 examples/raw.py

It adds 15 mm of noise, the ground before the crag, a bush, dust, and 0 0 0 for missed returns.
"""
import random
import sys


def before_crag(along, out, up):
    """A point so far along the crag's foot from its middle, and so far out toward the scanner."""
    return ((along + out - 25) / 2**0.5, (along - out + 25) / 2**0.5, up)


random.seed(2)
print(next(sys.stdin), end="")
points = [[float(word) + random.gauss(0, 0.015) for word in line.split()] for line in sys.stdin]
rock = len(points)
for _ in range(rock // 4):
    points.append(before_crag(random.uniform(-9, 9), random.uniform(0, 8), random.uniform(-1.55, -1.45)))
for _ in range(rock // 40):
    points.append([middle + random.uniform(-0.7, 0.7) for middle in (-13, 16, -0.8)])
for _ in range(40):
    points.append(before_crag(random.uniform(-9, 9), random.uniform(2, 20), random.uniform(0, 9)))
points += [(0, 0, 0)] * (rock // 50)

random.shuffle(points)
for point in points:
    print(*(f"{round(coordinate, 4):g}" for coordinate in point))
