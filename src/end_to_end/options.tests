// Command lines that are refused, and repeats that aren't.
import server/scenarios { read_file, run_command }
import ../main { with_tool }
import ./command { expect_wrong_option, new_sheet, share, share_with_sheet }

test "a run makes either a new sheet, or a copy and its review" with scenarios {
  mixed = "--new-sheet can't be used with --copy, --review or --sheet"
  (arguments, problem) = each(
    ("{new_sheet} --copy copy.kml", mixed),
    ("{new_sheet} --review review.txt", mixed),
    ("{new_sheet} --sheet other.csv", mixed),
    ("{share} --sheet a.csv --sheet b.csv", "--sheet was given twice"),
    ("{share} --new-sheet sheet.csv", mixed),
    ("map.kml", "--copy is needed"),
    ("map.kml --review review.txt", "--copy is needed"),
    ("map.kml --copy copy.kml", "--review is needed"),
  )
  with_tool(() => expect_wrong_option(arguments, problem))
}

test "a margin that's wrong, repeated or for a new sheet writes nothing" with scenarios {
  out_of_range = "--margin: has to be a whole number from 0 to 3000"
  (arguments, problem) = each(
    ("{share} --margin 3001", out_of_range),
    ("{share} --margin -1", out_of_range),
    ("{share} --margin 100m", "--margin has to be an integer"),
    ("{share} --margin 99.5", "--margin has to be an integer"),
    ("{share} --margin 500 --margin 100", "--margin was given twice"),
    ("{share} --margin=0 --margin 0", "--margin was given twice"),
    ("{share_with_sheet} --margin 5 --margin 5", "--margin was given twice"),
    ("{new_sheet} --margin 100", "--new-sheet can't be used with --margin"),
    ("{new_sheet} --margin 0", "--new-sheet can't be used with --margin"),
  )
  with_tool(() => expect_wrong_option(arguments, problem))
}

test "with a margin, the last of two copies is the one that's written" with scenarios {
  with_tool(() => {
    expect run_command("--copy first.kml {share} --margin {each(0, 100)}").exit_code == 0
    expect read_file("first.kml") is none and read_file("copy.kml") is not none
  })
}
