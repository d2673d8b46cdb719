// How two disclosures compare, when their margins or their maps differ.
part of disclosure

pub proof fn a_larger_margin_keeps_every_square(map: HeritageMap, smaller: Margin, larger: Margin) {
  require smaller <= larger
  claim if disclose(map, smaller) returns first and disclose(map, larger) returns second {
    every row: Int, column: Int {
      if has_square(first.squares, row, column) { has_square(second.squares, row, column) }
    }
  }

  margins.a_larger_margin_reaches_as_far(smaller, larger)
}

// All that a disclosure may depend on, besides the margin: the public places, which of their texts
// give a secret, and which squares have a restricted place in them.
pub spec fn look_alike(a: HeritageMap, b: HeritageMap) -> Bool {
  identical(only_public(a.places), only_public(b.places))
    and (every place in a.places {
      if place.level() == :public {
        gives_secret(place.label.name, a) == gives_secret(place.label.name, b)
          and gives_secret(place.label.description, a) == gives_secret(place.label.description, b)
      }
    })
    and every row: Int, column: Int {
      is_restricted(a.places, row, column) == is_restricted(b.places, row, column)
    }
}

pub spec fn only_public(places: [Place]) -> List<Place> {
  places.filter(place => place.level() == :public)
}

pub proof fn nothing_else_is_disclosed(a: HeritageMap, b: HeritageMap, margin: Margin) {
  require look_alike(a, b)
  claim if disclose(a, margin) returns first and disclose(b, margin) returns second {
    identical(first, second)
  }

  if disclose(a, margin) returns first and disclose(b, margin) returns second {
    same_margins(a.places, b.places, margin)
    grid.same_squares_merge_alike(first.squares, second.squares)

    // Each copy is made from its map's public places alone, and those are the same.
    only_public_places_count(a.places, a)
    only_public_places_count(b.places, b)
    filter_map_same(
      only_public(a.places),
      only_public(b.places),
      place => approved_part(place, a),
      place => approved_part(place, b),
    )
  }
}

proof fn margin_of_squares(squares: [Run], places: [Place], margin: Margin) {
  require every row: Int, column: Int {
    has_square(squares, row, column) == is_restricted(places, row, column)
  }

  claim every row: Int, column: Int {
    margins.is_near_any(squares, row, column, margin) == is_in_margin(places, row, column, margin)
  }
}

proof fn same_margins(a: [Place], b: [Place], margin: Margin) {
  require every row: Int, column: Int {
    is_restricted(a, row, column) == is_restricted(b, row, column)
  }

  claim every row: Int, column: Int {
    is_in_margin(a, row, column, margin) == is_in_margin(b, row, column, margin)
  }
}

proof fn only_public_places_count(places: [Place], map: HeritageMap) {
  claim identical(
    places.filter_map(place => approved_part(place, map)),
    only_public(places).filter_map(place => approved_part(place, map)),
  )

  if places.size > 0 { only_public_places_count(places[..places.size - 1], map) }
}

proof fn filter_map_same<T: Exact, U: Exact>(a: [T], b: [T], f: fn(T) -> U?, g: fn(T) -> U?) {
  require a.size == b.size, every i in 0..a.size { identical(f(a[i]), g(b[i])) }

  claim identical(a.filter_map(f), b.filter_map(g))

  if a.size > 0 { filter_map_same(a[..a.size - 1], b[..b.size - 1], f, g) }
}
