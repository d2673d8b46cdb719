// The sharing levels that staff set, and which of them decides what happens to a place.

pub table Level | strictness: Int {
  public        | 0  // Its shape, name and description are copied.
  restricted    | 1  // Only the grid squares that it touches are shown.
  withheld      | 2  // Nothing is shown.
}

// Reads a level as staff type it.
pub fn parse_level(text: Str) -> Level? { Level.from_name(text.trim().lower_ascii()) }

// Returns the strictest of the levels, or `public` if there are none.
pub fn strictest(levels: [Level]) -> Level {
  claim every level in levels { level.strictness <= result.strictness }
  claim result == :public or levels.has(result)

  if levels.has(:withheld) { return :withheld }
  if levels.has(:restricted) { :restricted } else { :public }
}

// Decides a place's level from those set on it, and on all the folders around it.
pub fn level_of_place(own: [Level], enclosing: [Level]) -> Level {
  claim if own.is_empty() { result == :withheld }
  claim every level in own { level.strictness <= result.strictness }
  claim every level in enclosing { level.strictness <= result.strictness }
  claim own.is_empty() or own.has(result) or enclosing.has(result)

  // The harm: a place is exposed though nobody said it could be, or somebody said it couldn't.
  claim if result == :public {
    own.has(:public)
      and own.all(level => level == :public)
      and enclosing.all(level => level == :public)
  }

  if own.is_empty() { return :withheld }
  strictest([strictest(own), strictest(enclosing)])
}
