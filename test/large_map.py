#!/usr/bin/env python3
"""Runs the built program on a large map, and checks the copy with none of the program's code.

To time a larger map, pass the number of places.
"""
import csv
import math
import random
import re
import sys
from pathlib import Path
from xml.etree import ElementTree

from helpers import KML, SIDE, coordinates, placemark, point, run, share, squares_in, write_map

PLACES = int(sys.argv[1]) if len(sys.argv) > 1 else 30_000


def write_large_map(path, seed):
    """Writes the same map each time, except that the seed moves protected points within their squares.

    Returns the squares of the restricted points.
    """
    fixed, moved = random.Random(0), random.Random(seed)
    places, restricted = [], set()
    for i in range(PLACES):
        level = ["public", "restricted", "withheld"][i % 3]
        column, row = fixed.randrange(-5200, -5050), fixed.randrange(2000, 2150)
        offsets = fixed if level == "public" else moved
        at = (column * SIDE + offsets.randrange(SIDE), row * SIDE + offsets.randrange(SIDE))
        name = f"Park {i}" if level == "public" else f"Sacred {i}"
        told = f"Near sacred {i + 1}." if i % 300 == 0 else f"Surveyed long ago, as record {i}."
        places.append(placemark(name, level, told, point(at)))
        if level == "restricted":
            restricted.add((column, row))

    # A territory 2,000 km across, to the south of all the points.
    turns = (2 * math.pi * i / PLACES for i in range(PLACES))
    ring = coordinates((-100e6 + 10e6 * math.cos(t), 25e6 + 10e6 * math.sin(t)) for t in turns)
    shape = f"<Polygon><outerBoundaryIs><LinearRing>{ring}</LinearRing></outerBoundaryIs></Polygon>"
    write_map(path, places + [placemark("Sacred land", "restricted", "", shape)])
    return restricted


def move_levels_to_sheet(marked_path, drawn_path, sheet_path):
    """Writes the map without its levels, and fills them in on a new sheet, as staff would."""
    source = Path(marked_path).read_text()
    Path(drawn_path).write_text(re.sub("<ExtendedData>.*?</ExtendedData>", "", source))
    levels = re.findall("<value>(.*?)</value>", source)

    run(drawn_path, "--new-sheet", sheet_path, exit_code=0)
    with open(sheet_path, encoding="utf-8-sig", newline="") as sheet:
        heading, document, *places = csv.reader(sheet)
    for row, level in zip(places, levels, strict=True):
        row[1] = level
    with open(sheet_path, "w", encoding="utf-8-sig", newline="") as sheet:
        csv.writer(sheet).writerows([heading, document, *places])


restricted = write_large_map("first.kml", seed=1)
copy, review = share("first.kml", exit_code=3)
assert "sacred" not in copy.lower()
assert review.count("has the name of") == len(range(0, PLACES, 300))

_areas, public = ElementTree.fromstring(copy).iter(f"{KML}Folder")
assert len(public.findall(f"{KML}Placemark")) == len(range(0, PLACES, 3))
squares = squares_in(copy)
assert {square for square in squares if square[1] >= 2000} == restricted

# The territory's radius is 500 squares, and its edge adds less than two to that.
assert math.pi * 500**2 < len(squares - restricted) < math.pi * 502**2

move_levels_to_sheet("first.kml", "drawn.kml", "sheet.csv")
assert share("drawn.kml", "--sheet", "sheet.csv", exit_code=3) == (copy, review)

widest, _ = share("first.kml", "--margin", "3000", exit_code=3)
assert squares < squares_in(widest)

write_large_map("moved.kml", seed=2)
assert share("moved.kml", exit_code=3)[0] == copy
assert share("moved.kml", "--margin", "3000", exit_code=3)[0] == widest
