#!/usr/bin/env python3
"""Runs the built program on a large map, and checks the copy with none of the program's code.

To time a larger map, pass the number of places.
"""
import csv
import math
import os
import random
import re
import subprocess
import sys
from collections import defaultdict
from xml.etree import ElementTree

PLACES = int(sys.argv[1]) if len(sys.argv) > 1 else 30_000
SIDE = 20_000  # in millionths of a degree, as are all positions here
KML = "{http://www.opengis.net/kml/2.2}"


def placemark(name, level, description, shape):
    return (
        f"<Placemark><name>{name}</name><description>{description}</description>"
        f'<ExtendedData><Data name="sharing"><value>{level}</value></Data></ExtendedData>'
        f"{shape}</Placemark>\n"
    )


def coordinates(positions):
    return f"<coordinates>{' '.join(f'{x / 1e6:.6f},{y / 1e6:.6f}' for x, y in positions)}</coordinates>"


def write_map(path, seed):
    """Writes the same map each time, except that the seed moves protected points within their squares."""
    fixed, moved = random.Random(0), random.Random(seed)
    restricted = set()
    with open(path, "w") as out:
        out.write(f'<kml xmlns="{KML[1:-1]}"><Document>')
        for i in range(PLACES):
            level = ["public", "restricted", "withheld"][i % 3]
            column, row = fixed.randrange(-5200, -5050), fixed.randrange(2000, 2150)
            offsets = fixed if level == "public" else moved
            at = (column * SIDE + offsets.randrange(SIDE), row * SIDE + offsets.randrange(SIDE))
            name = f"Park {i}" if level == "public" else f"Sacred {i}"
            told = f"Near sacred {i + 1}." if i % 300 == 0 else f"Surveyed long ago, as record {i}."
            out.write(placemark(name, level, told, f"<Point>{coordinates([at])}</Point>"))
            if level == "restricted":
                restricted.add((column, row))

        # A territory 2,000 km across, to the south of all the points.
        turns = (2 * math.pi * i / PLACES for i in range(PLACES))
        ring = coordinates((-100e6 + 10e6 * math.cos(t), 25e6 + 10e6 * math.sin(t)) for t in turns)
        shape = f"<Polygon><outerBoundaryIs><LinearRing>{ring}</LinearRing></outerBoundaryIs></Polygon>"
        out.write(placemark("Sacred land", "restricted", "", shape) + "</Document></kml>")
    return restricted


def share(name, seed):
    restricted = write_map(f"{name}.kml", seed)
    arguments = [f"{name}.kml", "--copy", f"{name}-copy.kml", "--review", f"{name}-review.txt"]
    assert subprocess.run([os.environ["PROGRAM"], *arguments]).returncode == 3
    with open(f"{name}-copy.kml") as copy, open(f"{name}-review.txt") as review:
        return restricted, copy.read(), review.read()


def share_by_sheet(name):
    """Moves the map's levels to a new sheet, as staff would fill it in."""
    with open(f"{name}.kml") as marked, open("drawn.kml", "w") as drawn:
        source = marked.read()
        drawn.write(re.sub("<ExtendedData>.*?</ExtendedData>", "", source))
    levels = re.findall("<value>(.*?)</value>", source)

    subprocess.run([os.environ["PROGRAM"], "drawn.kml", "--new-sheet", "sheet.csv"], check=True)
    with open("sheet.csv", encoding="utf-8-sig", newline="") as sheet:
        heading, document, *places = csv.reader(sheet)
    for row, level in zip(places, levels, strict=True):
        row[1] = level
    with open("sheet.csv", "w", encoding="utf-8-sig", newline="") as sheet:
        csv.writer(sheet).writerows([heading, document, *places])

    arguments = ["drawn.kml", "--copy", "copy.kml", "--review", "review.txt", "--sheet", "sheet.csv"]
    assert subprocess.run([os.environ["PROGRAM"], *arguments]).returncode == 3
    with open("copy.kml") as copy, open("review.txt") as review:
        return copy.read(), review.read()


def squares_in(folder):
    walls = defaultdict(list)
    for ring in folder.iter(f"{KML}coordinates"):
        corners = [[round(float(n) * 1e6) for n in pair.split(",")] for pair in ring.text.split()]
        assert all(n % SIDE == 0 for corner in corners for n in corner)
        for (x, y), (_, next_y) in zip(corners, corners[1:]):
            for row in range(min(y, next_y) // SIDE, max(y, next_y) // SIDE):
                walls[row].append(x // SIDE)
    for row, columns in walls.items():
        columns.sort()
        for west, east in zip(columns[::2], columns[1::2]):
            yield from ((column, row) for column in range(west, east))


restricted, copy, review = share("first", 1)
assert share("moved", 2)[1] == copy
assert share_by_sheet("first") == (copy, review)
assert "sacred" not in copy.lower()
assert review.count("has the name of") == len(range(0, PLACES, 300))

areas, public = ElementTree.fromstring(copy).iter(f"{KML}Folder")
assert len(public.findall(f"{KML}Placemark")) == len(range(0, PLACES, 3))
squares = set(squares_in(areas))
assert {square for square in squares if square[1] >= 2000} == restricted

# The territory's radius is 500 squares, and its edge adds less than two to that.
assert math.pi * 500**2 < len(squares - restricted) < math.pi * 502**2


def share_with_margin(name, margin, exit_code):
    arguments = [f"{name}.kml", "--copy", "copy.kml", "--review", "review.txt", "--margin", str(margin)]
    assert subprocess.run([os.environ["PROGRAM"], *arguments]).returncode == exit_code
    with open("copy.kml") as copy:
        return copy.read()


def squares_of(copy):
    return set(squares_in(next(ElementTree.fromstring(copy).iter(f"{KML}Folder"))))


def meters_between(a, b):
    (x1, y1), (x2, y2) = ([math.radians(n / 1e6) for n in at] for at in (a, b))
    haversine = math.sin((y2 - y1) / 2) ** 2 + math.cos(y1) * math.cos(y2) * math.sin((x2 - x1) / 2) ** 2
    return 2 * 6_371_000 * math.asin(math.sqrt(haversine))


def squares_within(meters, points):
    """Measures to the nearest corner or side of each square around each point, up to 81 degrees."""
    for x, y in points:
        for row in range(y // SIDE - 4, y // SIDE + 5):
            for column in range(x // SIDE - 24, x // SIDE + 25):
                nearest = [min(max(n, at * SIDE), (at + 1) * SIDE) for n, at in ((x, column), (y, row))]
                if meters_between((x, y), nearest) <= meters:
                    yield (column + 9000) % 18000 - 9000, row


widest = share_with_margin("first", 3000, exit_code=3)
assert share_with_margin("moved", 3000, exit_code=3) == widest
assert squares < squares_of(widest)

# Those points are too crowded to show a margin's edge, so these are spread over the globe. Half of
# them are near the 180th meridian.
spread = random.Random(3)
longitudes = [spread.randrange(-180_000_000, 180_000_000) for _ in range(150)]
longitudes += [spread.choice([-1, 1]) * (180_000_000 - spread.randrange(50_000)) for _ in range(150)]
points = [(x, spread.randrange(-80_000_000, 80_000_000)) for x in longitudes]
with open("spread.kml", "w") as out:
    places = (placemark("Sacred", "restricted", "", f"<Point>{coordinates([at])}</Point>") for at in points)
    out.write(f'<kml xmlns="{KML[1:-1]}"><Document>{"".join(places)}</Document></kml>')

smaller = set()
for margin in [1, 100, 1500, 2224, 3000]:
    widened = squares_of(share_with_margin("spread", margin, exit_code=0))
    assert set(squares_within(margin, points)) <= widened <= set(squares_within(margin + 5000, points))
    assert smaller <= widened
    smaller = widened
