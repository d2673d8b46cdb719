# Reviews
Each review describes the program as it was then. Since the second:
- **Mended:** the first review's bugs 1 and 2, the second's bugs 1 and 3, and the gaps of padded
  numbers, other names on two lines, and names that are escaped twice.
- **Left as they are, by the owner's choice:** the other three bugs, and the gaps that the top four
  lists in README.md's "What it misses" warn of. A restricted polygon's hole is part of the place.
- The other gaps still stand.

## 2027-01-07, of 21b2f3c

### What was tried
All of it was run through the built program.
- **Margins:** 60 points, lines and polygons at six margins, near grid lines, the poles and the
  180th meridian. All 177,600 spots at the margin's distance on the sphere were in an area. No
  larger margin lost a square, and up to 80° no square was more than 4.1 km past the margin of a
  point or a line. Also odd and repeated values of `--margin`.
- **Text:** protected names and coordinates in about 80 spellings, encodings and kinds of HTML.
- **Maps and sheets:** nested and pasted maps, repeated places, odd paths, line ends and quotes.
- **Files:** links, hard links, pipes, a full disk, a cut map, and the copy as the map.
- **Size:** 200,000 restricted places with a margin of 3000 m took 6 s. Long tracks, a 20 MB picture
  and 200,000 numbers in a description each took under a second.

### Bugs, worst first
Each map is these places in `<kml><Document>…</Document></kml>`, run with just `--copy` and
`--review`. PUBLIC and WITHHELD stand for a `sharing` field with that level, as in README.md. Each
run exited 0 with "Nothing to review".

**1. A withheld name is copied if it's in a link that's written between angle brackets,** as links
in pasted email often are.

    <Placemark><name>Eagle Rock</name>WITHHELD
      <Point><coordinates>-100.511234,40.253789</coordinates></Point></Placemark>
    <Placemark><name>Museum</name>PUBLIC
      <description><![CDATA[Report: &lt;https://example.org/Eagle%20Rock.pdf&gt;]]></description>
      <Point><coordinates>-100.1,40.1</coordinates></Point></Placemark>

- Right: the description is left out and listed, with exit 3, as it is without the brackets. That's
  rule 6 in NOTES.md, and README.md says that the search ignores escapes such as `%20`.
- Seen: planners get `Report: <https://example.org/Eagle%20Rock.pdf>`.
- The same happens with the description `x&lt;y Eagle%20Rock`, and with the public name
  `<a href="Eagle%20Rock.pdf">Museum</a>`, each in CDATA.
- Coordinates get past too. This description isn't reported, though it is without the brackets:
  `&lt;https://maps.example/place/40%C2%B015'13.6%22N+100%C2%B030'40.4%22W&gt;`.

**2. Words that are hidden by `visibility:collapse` become visible in the copy.**

    <Placemark><name>Museum</name>PUBLIC
      <description><![CDATA[<table><tr style="visibility:collapse">
        <td>Graves behind the barn</td></tr></table>Open daily]]></description>
      <Point><coordinates>-100.1,40.1</coordinates></Point></Placemark>

- Right: just "Open daily", as with `visibility:hidden`. NOTES.md says that words hidden by an
  inline `visibility` are dropped, and `collapse` hides them in CSS.
- Seen: "Graves behind the barn" is copied as well. So are the words in a `<span>` with that style.

**3. A public place 14 m from a withheld one isn't reported across the 180th meridian.**

    <Placemark><name>Eagle Rock</name>WITHHELD
      <Point><coordinates>179.9999,52</coordinates></Point></Placemark>
    <Placemark><name>Landing</name>PUBLIC
      <Point><coordinates>-179.9999,52</coordinates></Point></Placemark>

- Right: the review lists it, with exit 3, as it does if Landing is at 179.9997. They're 0.0002°
  apart, and README.md promises a line within 0.0003°. Few maps will have such a pair.
- Seen: it's copied with no line.

### Gaps for the owner to decide
These aren't counted as bugs: README.md or NOTES.md allows them, or says nothing. But each could
hurt, and each was seen with exit 0, unless it says otherwise.

**A protected place is copied**
- A new place takes a deleted one's path, such as "Untitled Placemark", and its `public` row.
- `--sheet` is forgotten, and the place is public in the map and withheld only in the sheet.
- A place is `public`, in the map or the sheet, and its own misnamed field `sharing level` says
  `withheld`. Only a folder's misnamed field refuses the map.
- A folder's level is in a field whose `displayName` alone is `sharing`, or is written as
  `<Folder sharing="withheld">`. Its public places are copied.
- A sheet's row is all in its first cell, as in `Map / B;withheld;;place`, or has its level under
  `kind`. The row is ignored, so a place that's public in the map stays public.

**A protected name is copied**
- The name is only in a data field, such as a GIS export's `SITE_NAME`. Those aren't searched for.
- The `other names` cell has "45KI123" and "Eagle Rock" on two lines, which count as one name. Or a
  comma without quotes puts the second under `kind`.
- The name belongs to a folder with no level, such as "Eagle Rock burials", even if all its places
  are withheld. Other names that the sheet gives such a folder aren't searched for either.
- "Near Eagle Rock" is copied if the place is "Eagle Rock / 45KI123", "Eagle Rock; 45KI123",
  "Eagle Rock—north" or "Eagle Rock 2". So is "Tsama" for "45KI123 (Tsama)", a plural, "and" for
  "&", and one whole sentence of a protected description.
- The name is escaped twice, as in `Eagle%2520Rock`, which mail scanners do to links. Or its escapes
  aren't UTF-8, as in `Ts%E9`.
- The place is an old-style `<S_sites>`, declared by `<Schema parent="Placemark">`. It isn't counted
  or listed, and its name isn't searched for.

**A protected location is copied and not reported**
- It's in UTM, which site records often use, or lacks a mark, as in `N 40° 15.227 W 100° 30.674` or
  `40 15 13.6 N 100 30 40.4 W`. Or it has decimal commas, `˚` for `°`, or a `<span>` between digits.
- A public point is inside a withheld polygon, or a public line runs over a withheld point.
- A public point is 14 m east or west of a withheld one at 71° north, where 0.0003° is only 11 m.
- A public line has corners at two protected places. The review names one (exit 3).

**Other**
- Words that a style sheet hides are copied, and so are those in a closed `<dialog>`.
- Public words are lost with no line in the review: all after an unclosed `<p hidden>`, or after the
  `<` in "Trail is <a mile long. Park at the gate."
- A restricted line from -104,46.019 to -99,46.019 with `--margin 100` gets an area up to 46.04°.
  On the globe, its middle is at 46.046°, about 700 m outside that area.
- A restricted polygon's hole that's 89 km wide is all in the area. That's NOTES.md's open question.

## 2027-01-07, second review, of cb1e83d
The code is the same as above, so those bugs and gaps stand. This review looked elsewhere.

### What was tried
All of it was run through the built program. There was no browser or map viewer to compare with.
- **Areas:** 1,338 areas from random squares, against a flood fill. Their merging, holes and
  numbering were right, and no ring touched itself. The longitude of every grid line, and 30,000
  others, were copied exactly.
- **Text:** every HTML entity, every letter that has a case, about 80 kinds of odd or hidden HTML,
  and 100,000 places with random text, which caused no panic and gave well-formed XML.
- **Maps and sheets:** 17 encodings, an entity bomb, deep nesting, other namespaces, stray quotes,
  and a new sheet of 845 odd names that was filled in and read back.
- **Running it:** odd paths, the map from standard input, a hostile `PYTHONPATH`, a missing
  main.foreign, the copy read as a map, and two runs at once.
- **Size:** a polygon with a million corners, or with 50,000 holes, took under a second. An area
  with 62,000 holes took 5 s, and 50,000 places with GIS tables as descriptions took 15 s.

### Bugs, worst first
Each map is these places in `<kml><Document><name>Map</name>…</Document></kml>`. Each run exited 0
with "Nothing to review". PUBLIC, RESTRICTED and WITHHELD stand for a `sharing` field.

**1. A map of 0.8 MB takes 83 s and 14 GB, if its places share a path and each has a row.** That
happens when a GIS export's places have one name, or none, and the sheet is made from its table.
The map has 8,000 of these, at various points:

    <Placemark><name>Site</name><Point><coordinates>-100.5,40.2</coordinates></Point></Placemark>

The sheet has a row for each, up to 45KI7999:

    place,sharing,other names
    Map / Site,restricted,45KI0
    Map / Site,restricted,45KI1

- Right: a second or so. Rows with the same path are allowed, and there are only 8,000 names to
  search for. If each place has a name of its own, the same job takes 0.24 s.
- Seen: 2,000 places took 5 s and 0.9 GB, 4,000 took 19 s and 3.5 GB, and 8,000 took 83 s and
  13.9 GB. Places with no name are as slow. So are many names in one cell, for many such places.

**2. A withheld name is copied letter for letter if it's all in private-use characters,** which
fonts use for an alphabet that Unicode lacks, or lacked when the name was typed.

    <Placemark><name>&#xF040;&#xF041;&#xF042;&#xF043;&#xF044;&#xF045;</name>WITHHELD
      <Point><coordinates>-100.511234,40.253789</coordinates></Point></Placemark>
    <Placemark><name>Museum</name>PUBLIC
      <description>Near &#xF040;&#xF041;&#xF042;&#xF043;&#xF044;&#xF045;</description>
      <Point><coordinates>-100.1,40.1</coordinates></Point></Placemark>

- Right: the description is left out and listed, with exit 3. That's rule 6 in NOTES.md, and these
  aren't among the things that README.md says the search ignores.
- Seen: the description is copied whole, and nothing says that the name can't be searched for. The
  same happens with a name that's all emoji.

**3. Words that are hidden by `hidden` or `display:none` can become visible in the copy.** Each of
these is a public place's description, in CDATA. The last two have an end tag out of place, which
the HTML standard ignores, so their words stay hidden.

    Open daily<div hidden="until-found">Graves behind the barn</div>

    Open daily<span style="display:none"><p>Note</span> Graves behind the barn</p>

    Open daily<div style="display:none"><table><tr><td>Note</div></td>
      <td>Graves behind the barn</td></tr></table></div>

- Right: just "Open daily". NOTES.md says that words hidden in those ways are dropped.
- Seen: "Graves behind the barn" is copied as well.

**4. Part of a restricted place gets no area, if it's a 3D model in an unknown element.** Few maps
will have one.

    <Placemark><name>Camp</name>RESTRICTED
      <Point><coordinates>-100.511,40.253</coordinates></Point>
      <GeometryCollection><Model><Location><longitude>-100.9</longitude>
        <latitude>40.9</latitude></Location></Model></GeometryCollection></Placemark>

- Right: the map is refused, as it is with a `<Point>` for the model. Or the model gets an area, as
  it does without `<GeometryCollection>`. That's rule 5, and NOTES.md counts a model as a point.
- Seen: only the first point has an area.

### Gaps for the owner to decide
These are new, and aren't counted as bugs. Each was seen with exit 0.

**An area may be drawn beside its place**
- An area's straight edge has just two corners, however long it is. A restricted line along 46.001°,
  from -103.99 to -102.01 with a point every 0.01°, gets a south edge from -104,46 to -102,46. If a
  viewer draws that along the globe, the line's middle is 370 m outside the area. README.md's cure
  for long lines, more points, doesn't help here. Try it in Google Earth.

**A protected place is copied,** if it's public in the map
- A sheet that's typed by hand has a lone `"`, such as a ditto mark, as the last cell of two rows.
  The rows between them become part of one cell, so a `withheld` among them is ignored.
- Its level is typed under `other names`, or in an extra column such as `sharing level`.
- Its folder's field is `<Data Name="sharing">`, with a capital N.

**A protected name is copied**
- A site number is padded with zeros: "45KI00123" for "45KI123".
- It's typed with another usual character: ₭ for Ꝁ or K, 7 for ʔ, ǝ (U+01DD) for ə, or · for ꞏ.
- It's run into a file's name, as in "THPOEagleRock.pdf", or has a footnote in its middle.
- "Heron Spring" is copied if the place is "45KI124 -- Heron Spring", with two hyphens.
- The name is only in the place's `<Snippet>` or `<address>`, or in a table in its description.

**A protected location is copied and not reported**
- It's written like `4.0253789e+001`, `40:15:13.6N`, or `40<sup>o</sup>15'13.6"`. Or its latitude is
  in the public name, and its longitude is in the description.
- The protected place is a ground overlay, or has its coordinates only in its description.

**Other**
- Two runs on different maps wrote to the same two files at once. In 3 tries of 20, that left one's
  copy beside the other's review, and neither run failed (one exits 3 by itself).
- Struck-out words become plain ones: `Gate is <s>open</s> locked` is "Gate is open locked".
- Words in a closed `<details>`, or inside `<video>` or `<object>`, are copied. Public words after a
  self-closed `<iframe … />` are lost, with no line in the review.
