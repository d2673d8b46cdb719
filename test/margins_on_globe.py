#!/usr/bin/env python3
"""Checks the built program's margins against distances on the globe."""
import math
import random

from helpers import SIDE, placemark, point, share, squares_in, write_map


def meters_between(a, b):
    (x1, y1), (x2, y2) = ([math.radians(n / 1e6) for n in at] for at in (a, b))
    haversine = math.sin((y2 - y1) / 2) ** 2 + math.cos(y1) * math.cos(y2) * math.sin((x2 - x1) / 2) ** 2
    return 2 * 6_371_000 * math.asin(math.sqrt(haversine))


def squares_within(meters, points):
    """Measures to the nearest corner or side of each square around each point, up to 81 degrees."""
    for x, y in points:
        for row in range(y // SIDE - 4, y // SIDE + 5):
            for column in range(x // SIDE - 24, x // SIDE + 25):
                nearest = [min(max(n, at * SIDE), (at + 1) * SIDE) for n, at in ((x, column), (y, row))]
                if meters_between((x, y), nearest) <= meters:
                    yield (column + 9000) % 18000 - 9000, row


# Half of the points are near the 180th meridian.
spread = random.Random(3)
longitudes = [spread.randrange(-180_000_000, 180_000_000) for _ in range(150)]
longitudes += [spread.choice([-1, 1]) * (180_000_000 - spread.randrange(50_000)) for _ in range(150)]
points = [(x, spread.randrange(-80_000_000, 80_000_000)) for x in longitudes]
write_map("map.kml", [placemark("Sacred", "restricted", "", point(at)) for at in points])

smaller = set()
for margin in [1, 100, 1500, 2224, 3000]:
    copy, _ = share("map.kml", "--margin", str(margin), exit_code=0)
    widened = squares_in(copy)
    assert set(squares_within(margin, points)) <= widened <= set(squares_within(margin + 5000, points))
    assert smaller <= widened
    smaller = widened
