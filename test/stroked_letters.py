#!/usr/bin/env python3
"""Checks that a name is found when the stroke is left off any letter that Unicode says has one."""
import os
import re
import subprocess
import unicodedata

STROKED = re.compile(
    r"LATIN (?:SMALL|CAPITAL) LETTER (?:BARRED )?([A-Z])(?: BAR| WITH (?:\w+ )?(?:STROKE|BAR))?"
)


def placemark(name, level, longitude):
    return (
        f'<Placemark><name>{name}</name><ExtendedData><Data name="sharing">{level}</Data></ExtendedData>'
        f"<Point><coordinates>{longitude},0</coordinates></Point></Placemark>"
    )


places = ""
for code in range(0x80, 0x10000):
    if letter := STROKED.fullmatch(unicodedata.name(chr(code), "")):
        places += placemark(f"U+{code:04X} {chr(code)}", "withheld", 1)
        places += placemark(f"U+{code:04X} {letter[1]}", "public", 2)

with open("map.kml", "w", encoding="utf-8") as out:
    out.write(f"<kml>{places}</kml>")

arguments = ["map.kml", "--copy", "copy.kml", "--review", "review.txt"]
assert subprocess.run([os.environ["PROGRAM"], *arguments]).returncode == 3
with open("copy.kml", encoding="utf-8") as copy:
    missed = re.findall(r"U\+\w+", copy.read())
assert not missed, f"{len(missed)} letters were missed: {missed}"
