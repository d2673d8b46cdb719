// The private review, which tells staff what was left out of the copy and what to look at.
import printf
import ./heritage_map { Field, HeritageMap, Place }
import ./locations { Locations }
import ./secrets { Secret, Secrets }
import ./sharing { Level }

// A public place's name or description that gives a secret.
data Mention { path: Text, field: Field, text: Text, secrets: List<Secret> }

// A public place whose shape, name or description has a protected place's position.
data Giveaway { path: Text, part: Text, protected_path: Text }

pub type Review {
  levels: List<Level>,  // one for each place
  giveaways: List<Giveaway>,
  mentions: List<Mention>,
  without_level: List<Text>,
  without_shape: List<Text>,
}

pub fn Review.of(map: HeritageMap) -> Review {
  without_level = map.places.filter(place => place.own_levels.is_empty())
  without_shape = map.places.filter(place => place.level() != :withheld and place.shapes.is_empty())
  Review {
    levels: map.places.map(place => place.level()),
    giveaways: find_giveaways(map.places),
    mentions: find_mentions(map.places, Secrets.of_map(map)),
    without_level: without_level.map(place => place.label.path),
    without_shape: without_shape.map(place => place.label.path),
  }
}

fn find_giveaways(places: [Place]) -> List<Giveaway> {
  protected = Locations.of(places)
  var giveaways = List<Giveaway>()
  for place in places {
    if place.level() != :public { continue }
    parts = [
      ("shape", place.shapes.flat_map(shape => shape.vertices())),
      ("name", locations.positions_in(place.label.name)),
      ("description", locations.positions_in(place.label.description)),
    ]
    for (part, positions) in parts {
      at = protected.place_at_any(positions) else continue
      giveaways.push(Giveaway {
        path: place.label.path,
        part,
        protected_path: places[at].label.path,
      })
    }
  }

  giveaways
}

fn find_mentions(places: [Place], secrets: Secrets) -> List<Mention> {
  var mentions = List<Mention>()
  for place in places {
    if place.level() != :public { continue }
    for field in Field.all {
      text = place.label.text(field)
      found = secrets.found_in(text)
      if found.is_empty() { continue }
      mentions.push(Mention { path: place.label.path, field, text, secrets: found })
    }
  }

  mentions
}

pub fn Review.finding_count(self) -> Int {
  @giveaways.size + @mentions.size + @without_level.size + @without_shape.size
}

// This has no names in it, so it's safe to show on a screen or keep in a log.
pub fn Review.summary(self) -> Text {
  counts = Level.all.map(level => "{@levels.count(each => each == level)} {level.name}").join(", ")
  findings = if @finding_count() == 0 {
    "Nothing"
  } else {
    @finding_count().with_noun("item", "items")
  }

  "Places: {counts}. {findings} to review."
}

pub fn Review.report(self) -> Text {
  var lines: List<Text> = [
    "PRIVATE: this review names protected places. Don't send it with the copy.",
    "",
    @summary(),
  ]
  lines += section(
    "Protected locations in public places",
    "These were NOT removed from the copy. Check each one before you send it.",
    @giveaways.map(
      found => "- The {found.part} of {found.path} gives the location of {found.protected_path}"
    ),
  )
  lines += section(
    "Withheld names in public text",
    "Each text was left out of the copy. Reword it, or check that its place should be public.",
    @mentions.flat_map(mention => mention_lines(mention)),
  )
  lines += section(
    "Places with no sharing level",
    "These were withheld, so planners get no area for them. Give each a level of its own.",
    @without_level.map(path => "- {path}"),
  )
  lines += section(
    "Places with no shape",
    "These are public or restricted, but were left out. Only points, lines and polygons are shared.",
    @without_shape.map(path => "- {path}"),
  )
  lines.map(line => "{printf.replace_control_chars(line)}\n").join("")
}

fn section(title: Str, advice: Str, body: [Text]) -> List<Text> {
  if body.is_empty() { return [] }
  heading: List<Text> = ["", title, "=".repeat(title.size), advice, ""]
  heading + body
}

fn mention_lines(mention: Mention) -> List<Text> {
  var lines: List<Text> = ["- The {mention.field.name} of {mention.path}"]
  for line in mention.text.lines() { lines.push("    > {line}") }
  for secret in mention.secrets {
    lines.push("    has the {secret.field.name} of {secret.path}")
  }

  lines
}
