# Notes

## Open questions
None.

## Rules that must always hold
README.md's "What it misses" has the known exceptions.

1. A place that we haven't given a sharing level of its own is withheld, whatever its folder's. Any
   other gets the strictest level on it, or on any folder around it.
2. Moving a restricted point within its grid square never changes the shared file, with any margin.
3. The copy is made of approved fields only. It never has a protected (restricted or withheld)
   place's name, description or camera view, or words that a description hides in the ways that
   README.md lists.
4. Every part of a restricted place, and every spot within its margin, lies in an area where
   planners are told to consult us. That's along the ground, on a sphere of radius 6,371 km.
5. A larger margin never takes a square out of the areas.
6. No text in the copy gives a protected name, or a piece of one that's long enough to search for,
   even with padded numbers or in a link. If public text does, our review tells us. The copy's own
   fixed words, such as "Historic", aren't searched, since they're the same for every map.
7. We never get a new copy without its private review, and our own map and sheet are never
   overwritten.
8. A folder's field with "sharing" in its name is never silently ignored.
9. A row of our sheet with a level or other names either applies or stops the run, and no row makes
   more than one place public.
10. A level gives the same copy and review whether it's in the sheet or the map, so an untouched new
    sheet changes nothing.

## Other rules
### Reading the map
- A level's case doesn't matter, a blank one is no level, and of several the strictest wins. Any
  other word refuses the whole map, since ignoring it on a folder could expose what's inside.
- A folder's field is named by its `name` attribute or its own tag. A blank `sharing` field with
  other attributes than `name` and `id` counts as unread, since its level may be in one. A
  `Schema`'s columns and a description's HTML aren't fields, except for a `Data` or `SimpleData`.
- Coordinates that can't be read refuse the map, even in a withheld place. So do a KMZ, XML that's
  nested more than 200 deep, and a restricted place with coordinates that are in none of its shapes,
  unless it has no shape at all.
- A place or a folder that's inside anything but folders and documents, such as a tour's update or a
  pasted `<kml>` element, is withheld.
- A GPS track counts as a line, and a 3D model as a point. An overlay, a network link or a tour
  counts as a place with no shape, except that a photo overlay's point is its shape.

### Areas and shapes
- The grid starts from 0°, 0°. A point on a grid line is in the square to its north or east.
- A restricted polygon's holes get an area however large they are, and so does an inner ring that
  lies outside it.
- Areas are numbered from south to north.
- Within 0.08° of a pole, a place's margin goes all the way around the pole.
- Public coordinates are rounded down to seven decimal places, about a centimeter.

### Names and descriptions
- A name is all the text in its element, even inside markup.
- Of several names or descriptions, a public place shares only its first of each, and a protected
  place or folder has them all searched for. Only its first name in the map labels it, and the
  sheet's other names are never copied as its name.
- `hidden` hides an element's words even if its style would show them. An end tag belongs to the
  latest open element of its name, and a self-closed tag such as `<span/>` or `<path/>` stays open.
- A tag between two letters, or two digits, becomes a space, unless it's just bold, italic or the
  like. So a name is still found before a footnote, but `k<sup>w</sup>` is copied as "k w".

### The search
- A folder is protected if it, or any folder around it, is restricted or withheld.
- A protected description is searched for both with and without the words that only some viewers
  show, such as those under `collapse` or `until-found`, or after a tag that was left open.
- Each text is searched for, searched, and cut into pieces both as it's written and without its tags
  and escapes. So a protected "Cairn <north>" takes out public text that has just "cairn". Escapes
  such as `&#39;` are read inside what looks like a tag too, and before any `%` escapes.
- Padding is the zeros that begin a run of digits, in any script. A text with or without it may
  match another with or without it, so "Camp 01005" is found in "Camp 1,005".
- A glottal stop or an ʻokina counts toward a piece's six letters, though the search ignores it.
- A protected place with a common name, such as "Spring", takes out every public text with that
  word, until it's renamed.
- Of protected texts that are spelled alike, the review gives one that's spelled so without dropping
  its padding, then a whole name or description before a piece, and then the first. So if "Site 01"
  and "Site 1" are protected, it gives the second for "Site 1", and both for "Site 01".
- Coordinates in text are two numbers, with at most ten more between them. A number has a decimal
  point, or is whole degrees with minutes, or with whole minutes and seconds.
- Degrees are marked by ° or º, minutes by ', ′ or ’, and seconds by ", ″, ” or two minute marks.
  Spaces and line breaks may surround the marks. The last part may have decimals, or be 60 or more.

### The sheet
- Any kind of space around a cell is ignored, even outside its quotes. The line breaks that part
  other names are LF, CR or both, and a cell of just those and semicolons is blank.
- Extra cells refuse a row even if they're blank, or it sets nothing.
- A `public` row may match several folders, or folders and one place. Overlays, links, tours and
  places that are withheld anyway all count toward "more than one place".
- A sheet that isn't CSV, or has the wrong heading, is refused before the map is. The map is refused
  before any row is. A row with several faults gets the first of: too many cells, an unknown level,
  no match, and several public places.
- In a new sheet, a path that begins with =, +, - or @ has a space before it, so that a spreadsheet
  doesn't take it for a formula.

### Options and files
- With `--sheet`, no option may be given twice, since one of two sheets would otherwise be ignored.
  Without it, any option but `--margin` may be, and its last value is used.
- `--margin 0` counts as giving the option.
- The copy and the review replace any files that have their names. Only the user who ran the command
  can read the review.
