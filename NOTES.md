# Notes

## Open questions
None.

## Rules that must always hold
README.md's "What it misses" has the exceptions that we've accepted.

1. A place that we haven't given a sharing level of its own is withheld, whatever its folder's.
2. The strictest level on a place, or on any folder around it, wins.
3. Moving a restricted point within its grid square never changes the shared file, with any margin.
4. A protected (restricted or withheld) place's name, description and camera view are never copied,
   and the copy is made of approved fields only.
5. Every part of a restricted place lies in an area where planners are told to consult us.
6. No text in the copy gives a protected name, or a piece of one that's long enough to search for,
   even with padded numbers or in a link. If public text does, our review tells us. The copy's own
   fixed words, such as "Historic", aren't searched, since they're the same for every map.
7. We never get a new copy without its private review, and our own map and sheet are never
   overwritten.
8. A folder's field with "sharing" in its name is never silently ignored.
9. A row of our sheet with a level or other names either applies or stops the run, and no row makes
   more than one place public.
10. A level gives the same copy and review whether it's in the sheet or the map, so an untouched new
    sheet changes nothing.
11. Every spot within the margin of a restricted place lies in an area where planners are told to
    consult us. That's along the ground, on a sphere of radius 6,371 km.
12. A larger margin never takes a square out of the areas.
13. Words that a description hides, in the ways that README.md lists, never reach the copy.

## Other rules
- A level's case doesn't matter, a blank one is no level, and of several the strictest wins. Any
  other word refuses the whole map, since ignoring it on a folder could expose what's inside.
- A folder's field is named by its `name` attribute or its own tag, and not by its `displayName`. A
  blank `sharing` field with other attributes than `name` and `id` counts as unread, since its level
  may be in one. A `Schema`'s columns and a description's HTML aren't fields, except for a `Data` or
  `SimpleData` element.
- Coordinates that can't be read refuse the map, even in a withheld place. So do a KMZ, XML that's
  nested more than 200 deep, a restricted shape that crosses the 180th meridian, and a restricted
  place with coordinates that are in none of its shapes, unless it has no shape at all.
- A place that's inside anything but folders and documents, such as a tour's update or a pasted
  `<kml>` element, is withheld.
- A GPS track counts as a line, and a 3D model as a point. An overlay, a network link or a tour
  counts as a place with no shape, except that a photo overlay's point is its shape.
- The grid's squares are 0.02°, from 0°, 0°. A point on a grid line is in the square to its north
  or east.
- A restricted line runs straight in longitude and latitude between its points. A restricted
  polygon's holes are part of the place, however large, and so is an inner ring that lies outside it.
- Squares that share a side are one area. Areas are numbered from south to north.
- A margin is measured from the whole of each square that a restricted place touches, and not from
  the place, so that rules 3 and 11 both hold. It adds whole rows and columns, corners included.
- Between 80° south and 80° north, some of each square in an area is within the margin plus 5 km of
  a restricted place. Within 0.08° of a pole, a place's margin goes all the way around the pole.
- Public coordinates are rounded down to seven decimal places, about a centimeter.
- `hidden` hides an element's words even if its style would show them. An end tag belongs to the
  latest open element of its name, and a self-closed tag such as `<span/>` or `<path/>` stays open.
- A protected description is searched for both with and without the words that only some viewers
  show, such as those under `collapse` or `until-found`, or after a tag that was left open.
- A tag between two letters, or two digits, becomes a space, unless it's just bold, italic or the
  like. So a name is still found before a footnote, but `k<sup>w</sup>` is copied as "k w".
- A name is all the text in its element, even inside markup. Tags that are escaped or in CDATA are
  part of the name, since KML's names aren't HTML.
- Every name and description of a protected place or folder is searched for, if it has several. Its
  first name labels it in the review. A public place shares only its first of each.
- Each text is searched for, and searched, both as it's written and without its tags and escapes.
  So a protected "Cairn <north>" takes out public text that has just "cairn". Escapes such as
  `&#39;` are read inside what looks like a tag too, and before any `%` escapes.
- The name and description of a restricted or withheld folder, or of any folder in one, are searched
  for too. Those of any other folder aren't.
- The search matches whole words. A protected place with a common name, such as "Spring", takes out
  every public text with that word, until it's renamed. If protected places share a name or a piece
  of one, the review gives the first, but one that has it as a whole name or description comes
  before one that has it as a piece.
- Each text is also read without the zeros that begin its runs of digits, in any script, and either
  reading of one may match either of the other. So "Camp 01005" is found in "Camp 1,005". If both
  "Site 01" and "Site 1" are protected, the review gives the second for "Site 1", and both for
  "Site 01".
- A name is cut, and its pieces are counted, both as it's written and without its tags and escapes.
  A glottal stop or an ʻokina counts toward a piece's six letters, though the search ignores it.
- A public place is at a protected location if one of its points or corners is within 0.0003° (about
  30 m) of one of that place's. If a shape or a text gives several locations, the review names one
  of them.
- Coordinates in text are two numbers, with at most ten more between them. A number has a decimal
  point, or is whole degrees with minutes, or with whole minutes and seconds.
- Degrees are marked by ° or º, minutes by ', ′ or ’, and seconds by ", ″, ” or two minute marks.
  Spaces and line breaks may surround the marks. The last part may have decimals, or be 60 or more.
- Only the user who ran the command can read the review. Both output files are replaced if they
  exist.
- A sheet's other names never label a place or a folder, and are never copied as its name. The line
  breaks that part them are LF, CR or both. A cell of just those and semicolons is blank.
- A row with more cells than the first is refused, even if they're blank or it sets nothing.
- A `public` row may match several folders, or folders and one place. Overlays, links, tours and
  places that are withheld anyway all count toward "more than one place".
- A sheet that isn't CSV, or has the wrong heading, is refused before the map is. The map is refused
  before any row is. A row with several faults gets the first of: too many cells, an unknown level,
  no match, and several public places.
- Any kind of space around a cell is ignored, and so are spaces outside its quotes.
- In a new sheet, a path that begins with =, +, - or @ has a space before it, so that a spreadsheet
  doesn't take it for a formula.
- With `--sheet`, no option may be given twice, since one of two sheets would otherwise be ignored.
- `--margin 0` counts as giving the option, so it's refused with another `--margin` or `--new-sheet`.
