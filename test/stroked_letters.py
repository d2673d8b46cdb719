#!/usr/bin/env python3
"""Checks that a name is found when the stroke is left off any letter that Unicode says has one."""
import re
import unicodedata

from helpers import placemark, point, share, write_map

STROKED = re.compile(
    r"LATIN (?:SMALL|CAPITAL) LETTER (?:BARRED )?([A-Z])(?: BAR| WITH (?:\w+ )?(?:STROKE|BAR))?"
)

places = []
for code in range(0x80, 0x10000):
    if letter := STROKED.fullmatch(unicodedata.name(chr(code), "")):
        places.append(placemark(f"U+{code:04X} {chr(code)}", "withheld", "", point((1_000_000, 0))))
        places.append(placemark(f"U+{code:04X} {letter[1]}", "public", "", point((2_000_000, 0))))

write_map("map.kml", places)
copy, _ = share("map.kml", exit_code=3)
missed = re.findall(r"U\+\w+", copy)
assert not missed, f"{len(missed)} letters were missed: {missed}"
