// Command lines that are refused, and repeats that aren't.
import server/scenarios { CommandResult, read_file, run_command, write_file }
import ../main { with_tool }
import ../samples { office_map }
import ./command { expect_wrong_option, heading, new_sheet, share, share_with_sheet }

test "a run makes either a new sheet, or a copy and its review" with scenarios {
  mixed = "--new-sheet can't be used with --copy, --review or --sheet"
  (arguments, problem) = each(
    ("{new_sheet} --copy copy.kml", mixed),
    ("{new_sheet} --review review.txt", mixed),
    ("{new_sheet} --sheet other.csv", mixed),
    ("{share} --sheet a.csv --sheet b.csv", "--sheet was given twice"),
    ("{share} --new-sheet sheet.csv", mixed),
    ("map.kml", "--copy is needed"),
    ("map.kml --review review.txt", "--copy is needed"),
    ("map.kml --copy copy.kml", "--review is needed"),
  )
  with_tool(() => expect_wrong_option(arguments, problem))
}

test "a margin that's wrong, repeated or for a new sheet writes nothing" with scenarios {
  out_of_range = "--margin: has to be a whole number from 0 to 3000"
  (arguments, problem) = each(
    ("{share} --margin 3001", out_of_range),
    ("{share} --margin -1", out_of_range),
    ("{share} --margin 100m", "--margin has to be an integer"),
    ("{share} --margin 99.5", "--margin has to be an integer"),
    ("{share} --margin 500 --margin 100", "--margin was given twice"),
    ("{share} --margin=0 --margin 0", "--margin was given twice"),
    ("{share_with_sheet} --margin 5 --margin 5", "--margin was given twice"),
    ("{new_sheet} --margin 100", "--new-sheet can't be used with --margin"),
    ("{new_sheet} --margin 0", "--new-sheet can't be used with --margin"),
  )
  with_tool(() => expect_wrong_option(arguments, problem))
}

test "without a sheet, the last of two copies is the one that's written" with scenarios {
  margin = each("", " --margin 0", " --margin 100")
  with_tool(() => {
    stdout = "Places: 1 public, 1 restricted, 0 withheld. Nothing to review.\n"
    expect run_command("--copy first.kml {share}{margin}") == CommandResult { stdout }
    expect read_file("first.kml") is none and read_file("copy.kml") is not none
  })
}

test "with a sheet, the first repeat is refused, unless the margin is repeated too" with scenarios {
  (more, option) = each(
    ("--copy first.kml", "--copy"),
    ("--review=first.txt --copy first.kml", "--review"),
    ("--copy first.kml --margin 1 --margin 2", "--margin"),
  )
  with_tool(() => {
    write_file("sheet.csv", heading)
    expect_wrong_option("{share_with_sheet} {more}", "{option} was given twice")
    expect read_file("first.kml") is none and read_file("first.txt") is none
  })
}

test "a map that's named like an option isn't a repeat" with scenarios {
  with_tool(() => {
    write_file("--margin", office_map())
    expect run_command("--copy copy.kml --review review.txt --margin 1 -- --margin").exit_code == 0
  })
}
