#!/usr/bin/env python3
"""Checks that things which share a path cost about what they do when each has its own name."""
import os
import resource
import subprocess


def place(name, number):
    at = f"{-100 - number % 250 / 1000:.3f},{40 + number // 250 / 1000:.3f}"
    return f"<Placemark><name>{name}</name><Point><coordinates>{at}</coordinates></Point></Placemark>"


def seconds_for(features, rows):
    """Returns the processor's time, which other work on the machine hardly changes."""
    with open("map.kml", "w") as out:
        out.write(f"<kml><Document><name>Map</name>{''.join(features)}</Document></kml>")
    with open("sheet.csv", "w") as out:
        out.write("place,sharing,other names\n" + "\n".join(rows))

    arguments = ["map.kml", "--copy", "copy.kml", "--review", "review.txt", "--sheet", "sheet.csv"]
    before = resource.getrusage(resource.RUSAGE_CHILDREN)
    subprocess.run([os.environ["PROGRAM"], *arguments], check=True)
    after = resource.getrusage(resource.RUSAGE_CHILDREN)
    return after.ru_utime + after.ru_stime - before.ru_utime - before.ru_stime


def seconds_with(names):
    features = [place(name, i) for i, name in enumerate(names)]
    return seconds_for(features, [f"Map / {name},restricted,45KI{i}" for i, name in enumerate(names)])


own = seconds_with([f"Site {i}" for i in range(2000)])
shared = seconds_with(["Site"] * 2000)
assert shared < 2 * own + 0.5, f"{shared:.1f} s, against {own:.1f} s"
