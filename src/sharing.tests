test "a level is read whatever its case, and a misspelling isn't guessed at" {
  expect parse_level(" Restricted\n") == :restricted
  expect parse_level("PUBLIC") == :public
  expect parse_level(each("pubic", "not public", "public, withheld", "")) is none
}

test "a place with no level of its own is withheld, in any folder" {
  expect level_of_place([], []) == :withheld
  expect level_of_place([], [each(Level.all)]) == :withheld
}

test "the strictest level wins, wherever it's set" {
  expect level_of_place([:public], []) == :public
  expect level_of_place([:public], [:restricted, :public]) == :restricted
  expect level_of_place([:restricted], [:public, :withheld]) == :withheld
  expect level_of_place([:restricted], [:public]) == :restricted
  expect level_of_place([:public, :withheld], [:public]) == :withheld
}
