// Which files are written, and which are never touched.
import server/scenarios { CommandResult, check_all_or_nothing, read_file, run_command, write_file }
import ../main { with_tool }
import ../samples { office_map }
import ./command { contents, expect_stop, heading, new_sheet, share }

test "a missing map is reported, before any fault in the sheet's name" with scenarios {
  arguments = "x --copy copy.kml --review review.txt{each("", " --sheet y", " --sheet copy.kml")}"
  with_tool(() => {
    write_file("copy.kml", "last year's")
    expect_stop(arguments, 2, `"x": no such file or folder`)
  })
}

test "the office's map is never overwritten" with scenarios {
  with_tool(() => {
    outputs = each("--copy ./map.kml --review review.txt", "--copy copy.kml --review ./map.kml")
    problem = "the map, the copy and the review must be three different files"
    expect_stop("map.kml {outputs}", 2, problem)
    expect contents("map.kml") == office_map()
  })
}

test "the sheet is never overwritten, and nothing is written without it" with scenarios {
  with_tool(() => {
    write_file("sheet.csv", heading)
    arguments = each(
      "--copy ./sheet.csv --review review.txt --sheet sheet.csv",
      "--copy copy.kml --review ./sheet.csv --sheet sheet.csv",
      "--copy copy.kml --review review.txt --sheet missing.csv",
      "--copy copy.kml --review review.txt --sheet copy.kml",
    )
    expect run_command("map.kml {arguments}").exit_code == 2
    expect contents("sheet.csv") == heading
    expect read_file("copy.kml") is none and read_file("review.txt") is none
  })
}

test "a new sheet never replaces a file" with scenarios {
  with_tool(() => {
    map = each(office_map(), "<gpx/>")
    write_file("map.kml", map)
    write_file("sheet.csv", "a week's work")
    name = each("sheet.csv", "map.kml")
    expect run_command("map.kml --new-sheet {name}")
      == CommandResult { exit_code: 2, stderr: "heritage-map: \"{name}\": it already exists\n" }
    expect contents("sheet.csv") == "a week's work" and contents("map.kml") == map
  })
}

test "the review is never left under the copy's name" with scenarios {
  with_tool(() => {
    last_copy: Text? = each(none, "last year's")
    if last_copy is some(text) { write_file("out", text) }
    expect run_command("map.kml --copy out --review ./out").exit_code == 2
    expect read_file("out") == last_copy
  })
}

test "there's no copy if the review can't be saved" with scenarios {
  with_tool(() => {
    expect run_command("map.kml --copy copy.kml --review missing/review.txt").exit_code == 2
    expect read_file("copy.kml") is none
  })
}

test "whatever fails, the copy is whole or absent" with scenarios {
  with_tool(() => check_all_or_nothing(share, ignored_files: ["review.txt"]))
}

test "whatever fails, a new sheet is whole or absent" with scenarios {
  with_tool(() => check_all_or_nothing(new_sheet))
}
