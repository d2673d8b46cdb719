// The private review, which tells staff what was left out of the copy and what to look at.
import printf
import ./disclosure { approved_part }
import ./heritage_map { Field, HeritageMap, Label, Place }
import ./locations { Locations, is_given_away }
import ./margins { Margin }
import ./secrets { Secret, Secrets, gives_secret, is_all_given }
import ./shapes { Position }
import ./sharing { Level }

// A public place's name or description that gives a secret.
data Mention { path: Text, field: Field, text: Text, secrets: List<Secret> }

// A public place whose shape, name or description has a protected place's position.
data Giveaway { path: Text, part: Part, protected_path: Text, is_left_out: Bool }
type Part = shape | name | description

pub type Review {
  levels: List<Level>,  // one for each place
  margin: Margin,
  giveaways: List<Giveaway>,
  mentions: List<Mention>,
  without_level: List<Text>,
  without_shape: List<Text>,
  misplaced: List<Text>,
}

pub fn Review.of(map: HeritageMap, margin: Margin = 0) -> Review {
  // Each public name or description that gives a secret is listed, with all the secrets it gives.
  claim every place in map.places {
    if place.level() == :public {
      (not gives_secret(place.label.name, map)
          or is_listed(result.mentions, place.label, :name, map))
        and (not gives_secret(place.label.description, map)
          or is_listed(result.mentions, place.label, :description, map))
    }
  }

  claim every mention in result.mentions { gives_secret(mention.text, map) }

  // So is each public shape, name or description that has a protected place's position.
  claim every place in map.places { are_pointed_out(result.giveaways, place, map) }

  // The harm: staff are told that something was left out of the copy when it's there, or the
  // reverse.
  claim every found in result.giveaways {
    any place in map.places { is_about(found, place, map) }
  }

  // The harm: planners hear nothing of a place, though staff never chose that and aren't told.
  claim every place in map.places {
    if place.own_levels.is_empty() { result.without_level.has(place.label.path) }
  }

  claim every place in map.places {
    if place.level() is :public | :restricted and place.shapes.is_empty() {
      result.without_shape.has(place.label.path)
    }
  }

  claim every place in map.places {
    if place.is_misplaced
        and not place.own_levels.is_empty()
        and not place.own_levels.has(:withheld) {
      result.misplaced.has(place.label.path)
    }
  }

  secrets = Secrets.of_map(map)
  Review {
    levels: map.places.map(place => place.level()),
    margin,
    giveaways: find_giveaways(map, secrets),
    mentions: find_mentions(map.places, secrets),
    without_level: map.places.filter_map(place => if place.own_levels.is_empty() {
      place.label.path
    } else {
      none
    }),
    without_shape: map.places.filter_map(
      place => if place.level() != :withheld and place.shapes.is_empty() {
        place.label.path
      } else {
        none
      }
    ),
    misplaced: map.places.filter_map(
      place => if place.is_misplaced and sharing.level_of_place(place.own_levels, []) != :withheld {
        place.label.path
      } else {
        none
      }
    ),
  }
}

spec fn is_listed(mentions: [Mention], label: Label, field: Field, map: HeritageMap) -> Bool {
  any mention in mentions {
    mention.path == label.path
      and mention.field == field
      and mention.text == label.text(field)
      and is_all_given(mention.secrets, mention.text, map)
  }
}

spec fn are_pointed_out(giveaways: [Giveaway], place: Place, map: HeritageMap) -> Bool {
  place.level() != :public
    or (is_pointed_out(giveaways, place, :shape, place.vertices(), map)
      and is_pointed_out(giveaways, place, :name, locations.positions_in(place.label.name), map)
      and is_pointed_out(
        giveaways,
        place,
        :description,
        locations.positions_in(place.label.description),
        map,
      ))
}

// If the positions give away any protected place, one of those places is named.
spec fn is_pointed_out(
  giveaways: [Giveaway],
  place: Place,
  part: Part,
  positions: [Position],
  map: HeritageMap,
) -> Bool {
  (every other in map.places { not is_given_away(other, positions) }) or any found in giveaways {
    is_about(found, place, map) and found.part == part and any other in map.places {
      other.label.path == found.protected_path and is_given_away(other, positions)
    }
  }
}

// It names the place, and is marked just if the copy doesn't have that part of it.
spec fn is_about(found: Giveaway, place: Place, map: HeritageMap) -> Bool {
  is_copied = approved_part(place, map) is some(shown) and match found.part {
    :shape => shown.shapes == place.shapes
    :name => shown.name == place.label.name
    :description => shown.description == place.label.description
  }

  found.path == place.label.path and found.is_left_out == not is_copied
}

fn find_giveaways(map: HeritageMap, secrets: Secrets) -> List<Giveaway> {
  proved require identical(secrets.map, map)
  claim every place in map.places { are_pointed_out(result, place, map) }
  claim every found in result {
    any place in map.places { is_about(found, place, map) }
  }

  protected = Locations.of(map.places)
  map.places.flat_map(place => giveaways_by(place, map, protected, secrets))
}

fn giveaways_by(
  place: Place,
  map: HeritageMap,
  protected: Locations,
  secrets: Secrets,
) -> List<Giveaway> {
  proved require protected.places == map.places, identical(secrets.map, map)
  claim are_pointed_out(result, place, map)
  claim every found in result { is_about(found, place, map) }

  if place.level() != :public { return [] }
  parts = [
    (Part.shape, place.vertices()),
    (Part.name, locations.positions_in(place.label.name)),
    (Part.description, locations.positions_in(place.label.description)),
  ]
  parts.filter_map(((part, positions)) => {
    at = try protected.place_at_any(positions)
    Giveaway {
      path: place.label.path,
      part,
      protected_path: map.places[at].label.path,
      is_left_out: is_left_out(place, part, secrets),
    }
  })
}

// This asks the code that makes the copy, so that the review can't disagree with it.
fn is_left_out(place: Place, part: Part, secrets: Secrets) -> Bool {
  shown = disclosure.public_part(place, secrets) else return true
  match part {
    :shape => false
    :name => shown.name != place.label.name
    :description => shown.description != place.label.description
  }
}

fn find_mentions(places: [Place], secrets: Secrets) -> List<Mention> {
  claim every place in places {
    if place.level() == :public {
      (not gives_secret(place.label.name, secrets.map)
          or is_listed(result, place.label, :name, secrets.map))
        and (not gives_secret(place.label.description, secrets.map)
          or is_listed(result, place.label, :description, secrets.map))
    }
  }

  claim every mention in result { gives_secret(mention.text, secrets.map) }

  var mentions = List<Mention>()
  for place in places {
    if place.level() != :public { continue }
    if mention_in(place.label, :name, secrets) is some(found) { mentions.push(found) }
    if mention_in(place.label, :description, secrets) is some(found) { mentions.push(found) }
  }

  mentions
}

fn mention_in(label: Label, field: Field, secrets: Secrets) -> Mention? {
  text = label.text(field)
  found = secrets.found_in(text)
  if found.is_empty() { return none }
  Mention { path: label.path, field, text, secrets: found }
}

pub fn Review.finding_count(self) -> Int {
  claim (result == 0)
    == (@giveaways.is_empty()
      and @mentions.is_empty()
      and @without_level.is_empty()
      and @without_shape.is_empty()
      and @misplaced.is_empty())

  @giveaways.size + @mentions.size + @without_level.size + @without_shape.size + @misplaced.size
}

// This has no names in it, so it's safe to show on a screen or keep in a log.
pub fn Review.summary(self) -> Text {
  counts = Level.all.map(level => "{@levels.count(each => each == level)} {level.name}").join(", ")
  findings = if @finding_count() == 0 {
    "Nothing"
  } else {
    @finding_count().with_noun("item", "items")
  }

  "Places: {counts}. {findings} to review."
}

pub fn Review.report(self) -> Text {
  @lines().map(line => "{printf.replace_control_chars(line)}\n").join("")
}

fn Review.lines(self) -> List<Text> {
  // Nothing that was found is left off the page.
  claim every found in @giveaways { result.has(giveaway_line(found)) }
  claim every mention in @mentions {
    every line in mention_lines(mention) { result.has(line) }
  }

  claim every path in @without_level { result.has("- {path}") }
  claim every path in @without_shape { result.has("- {path}") }
  claim every path in @misplaced { result.has("- {path}") }

  var lines: List<Text> = [
    "PRIVATE: this review names protected places. Don't send it with the copy.",
    "",
    @summary(),
  ]
  if @margin > 0 { lines.push("Margin: {@margin} m.") }
  lines += section(
    "Protected locations in public places",
    "Unless marked, these were NOT removed from the copy. Check each one before you send it.",
    @giveaways.map(found => giveaway_line(found)),
  )
  lines += section(
    "Withheld names in public text",
    "Each text was left out of the copy. Reword it, or check that its place should be public.",
    @mentions.flat_map(mention => mention_lines(mention)),
  )
  lines += section(
    "Places with no sharing level",
    "These were withheld, so planners get no area for them. Give each a level of its own.",
    @without_level.map(path => "- {path}"),
  )
  lines += section(
    "Places with no shape",
    "These are public or restricted, but were left out. Only points, lines and polygons are shared.",
    @without_shape.map(path => "- {path}"),
  )
  lines += section(
    "Places that are inside something other than a folder",
    "These were withheld, so planners get no area for them. Move each into a folder of the map.",
    @misplaced.map(path => "- {path}"),
  )
  lines
}

fn section(title: Str, advice: Str, body: [Text]) -> List<Text> {
  claim every line in body { result.has(line) }

  if body.is_empty() { return [] }
  heading: List<Text> = ["", title, "=".repeat(title.size), advice, ""]
  heading + body
}

fn giveaway_line(found: Giveaway) -> Text {
  mark = if found.is_left_out { " (left out of the copy)" } else { "" }
  "- The {found.part.name} of {found.path} gives the location of {found.protected_path}{mark}"
}

fn mention_lines(mention: Mention) -> List<Text> {
  claim result.has("- The {mention.field.name} of {mention.path}")
  claim every secret in mention.secrets { result.has(secret_line(secret)) }

  heading: List<Text> = ["- The {mention.field.name} of {mention.path}"]
  heading
    + mention.text.lines().map(line => "    > {line}")
    + mention.secrets.map(secret => secret_line(secret))
}

fn secret_line(secret: Secret) -> Text { "    has the {secret.field.name} of {secret.path}" }
