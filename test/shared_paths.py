#!/usr/bin/env python3
"""Checks that things which share a path cost about what they do when each has its own name."""
import resource

from helpers import share, write_map


def place(name, number, fields=""):
    at = f"{-100 - number % 250 / 1000:.3f},{40 + number // 250 / 1000:.3f}"
    return f"<Placemark><name>{name}</name>{fields}<Point><coordinates>{at}</coordinates></Point></Placemark>"


def public_place(name, number):
    return place(name, number, '<ExtendedData><Data name="sharing">public</Data></ExtendedData>')


def folder(name, _number):
    return f"<Folder><name>{name}</name></Folder>"


def seconds_for(features, rows):
    """Returns the processor's time, which other work on the machine hardly changes."""
    write_map("map.kml", features)
    with open("sheet.csv", "w") as out:
        out.write("place,sharing,other names\n" + "\n".join(rows))

    before = resource.getrusage(resource.RUSAGE_CHILDREN)
    share("map.kml", "--sheet", "sheet.csv", exit_code=0)
    after = resource.getrusage(resource.RUSAGE_CHILDREN)
    return after.ru_utime + after.ru_stime - before.ru_utime - before.ru_stime


def seconds_with(feature, level, names, in_one_cell=False):
    """Gives each feature another name, with a piece that's searched for too."""
    paths = [f"Map / {name or '(no name)'}" for name in names]
    others = [f"Cairn (45KI{i:05})" for i in range(len(names))]
    cells = [(paths[0], ";".join(others))] if in_one_cell else zip(paths, others)
    rows = [f"{path},{level},{cell}" for path, cell in cells]
    return seconds_for([feature(name, i) for i, name in enumerate(names)], rows)


# The small sizes come first, so that a cost which grows too fast fails before it fills the memory.
for count in [2000, 8000, 50_000]:
    for feature, level in [(place, "restricted"), (folder, "withheld"), (public_place, "")]:
        own = seconds_with(feature, level, [f"Site {i}" for i in range(count)])
        for sharing, names, in_one_cell in [
            ("one name", ["Site"] * count, False),
            ("no name", [""] * count, False),
            ("two names in turn", ["Site", "Camp"] * (count // 2), False),
            ("one cell", ["Site"] * count, True),
        ]:
            shared = seconds_with(feature, level, names, in_one_cell)
            problem = f"{count} of {feature.__name__} with {sharing}: {shared:.1f} s, against {own:.1f} s"
            assert shared < 2 * own + 0.5, problem
