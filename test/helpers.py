"""What the scripts share: writing a map, running the built program, and reading its areas."""
import os
import subprocess
from collections import defaultdict
from pathlib import Path
from xml.etree import ElementTree

SIDE = 20_000  # a square's, in millionths of a degree, as are all positions here
NAMESPACE = "http://www.opengis.net/kml/2.2"
KML = f"{{{NAMESPACE}}}"


def coordinates(positions):
    return f"<coordinates>{' '.join(f'{x / 1e6:.6f},{y / 1e6:.6f}' for x, y in positions)}</coordinates>"


def point(at):
    return f"<Point>{coordinates([at])}</Point>"


def placemark(name, level, description, shape):
    return (
        f"<Placemark><name>{name}</name><description>{description}</description>"
        f'<ExtendedData><Data name="sharing"><value>{level}</value></Data></ExtendedData>'
        f"{shape}</Placemark>\n"
    )


def write_map(path, features):
    document = f"<Document><name>Map</name>{''.join(features)}</Document>"
    Path(path).write_text(f'<kml xmlns="{NAMESPACE}">{document}</kml>', encoding="utf-8")


def run(*arguments, exit_code):
    ended = subprocess.run([os.environ["PROGRAM"], *arguments], stdout=subprocess.DEVNULL)
    assert ended.returncode == exit_code, f"exit code {ended.returncode} for {arguments}"


def share(path, *options, exit_code):
    """Returns the map's copy and its review."""
    run(path, "--copy", "copy.kml", "--review", "review.txt", *options, exit_code=exit_code)
    return Path("copy.kml").read_text(encoding="utf-8"), Path("review.txt").read_text(encoding="utf-8")


def squares_in(copy):
    """Returns the column and the row of each square in the copy's areas."""
    areas, _public = ElementTree.fromstring(copy).iter(f"{KML}Folder")
    walls = defaultdict(list)
    for ring in areas.iter(f"{KML}coordinates"):
        corners = [[round(float(n) * 1e6) for n in pair.split(",")] for pair in ring.text.split()]
        assert all(n % SIDE == 0 for corner in corners for n in corner)
        for (x, y), (_, next_y) in zip(corners, corners[1:]):
            for row in range(min(y, next_y) // SIDE, max(y, next_y) // SIDE):
                walls[row].append(x // SIDE)

    squares = set()
    for row, columns in walls.items():
        columns.sort()
        for west, east in zip(columns[::2], columns[1::2]):
            squares.update((column, row) for column in range(west, east))
    return squares
