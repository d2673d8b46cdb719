// heritage-map MAP --copy FILE --review FILE [--sheet FILE] [--margin METERS]
// heritage-map MAP --new-sheet FILE
import cli
import io
import system
import ./disclosure
import ./kml_reader
import ./kml_writer
import ./margins { Margin }
import ./review { Review }
import ./sheet { Sheet }
import ./sheet_reader
import ./sheet_writer

// Makes an outside copy of a KML map, with restricted places replaced by coarse areas.
data Options {
  map: cli.File,
  shared: cli.File?,     // where to write the KML to share (required without --new-sheet)
  review: cli.File?,     // where to write the private review (required without --new-sheet)
  sheet: cli.File?,      // a CSV sheet of levels and other names
  margin: Margin?,       // widen the areas to at least this far from restricted places (0 to 3000)
  new_sheet: cli.File?,  // only start a CSV sheet of the map's places, in this new file
}
  where new_sheet is none or margin is none, "--new-sheet can't be used with --margin",
    new_sheet is none or (shared is none and review is none and sheet is none),
    "--new-sheet can't be used with --copy, --review or --sheet",
    new_sheet is not none or shared is not none, "--copy is needed",
    new_sheet is not none or review is not none, "--review is needed"

Options is cli.Cli {
  map as "MAP",
  shared as "--copy FILE",
  review as "--review FILE",
  sheet as "--sheet FILE",
  margin as "--margin METERS",
  new_sheet as "--new-sheet FILE"
}

table Exit     | code: u8 {
  ready        | 0
  refused      | 1
  failed       | 2
  needs_review | 3
}

type SameFile {}
type SheetIsOutput {}

// The copy is only ever saved after its review, and there's no other way to write a file.
claim before io.save(_, _, _) { io.save_private returned _ }
claim never uses files except [files.read, io.save, io.save_private, io.save_new_private, io.remove]
claim never uses io.save except [run]
claim never uses io.save_private except [run]
claim never uses io.remove except [run]
claim never uses io.save_new_private except [start_sheet]

fn run(options: Options) -> Exit {
  // The copy's file only gets the copy, once the review of the same map is in the review's file.
  claim before io.save(path, saved, _) {
    is_named_by(options.shared, path) and any kml_reader.read(_, _) returned read_map {
      saved == kml_writer.write(disclosure.disclose(read_map, options.margin else 0))
        and any io.save_private(private_path, private) returned _ {
          is_named_by(options.review, private_path)
            and private == Review.of(read_map, options.margin else 0).report()
        }
    }
  }

  // No file is written or removed until the system has said that it isn't the office's map.
  claim before io.save(path, _, _) { is_not_the_map(options, path) }
  claim before io.save_private(path, _) { is_not_the_map(options, path) }
  claim before io.remove(path, _) { is_not_the_map(options, path) }

  // Nor until it has said that it isn't the office's sheet.
  claim before io.save(path, _, _) { is_not_the_sheet(options, path) }
  claim before io.save_private(path, _) { is_not_the_sheet(options, path) }
  claim before io.remove(path, _) { is_not_the_sheet(options, path) }

  // If there's a sheet, the map is only ever read with all its rows.
  claim before kml_reader.read(_, used) {
    if options.sheet is none {
      used.rows.is_empty()
    } else {
      any sheet_reader.read(_) returned read_rows { used.rows == read_rows }
    }
  }

  // Staff are only told that the copy is ready if the review found nothing.
  claim if succeeds and result == :ready {
    any kml_reader.read(_, _) returned read_map {
      Review.of(read_map, options.margin else 0).finding_count() == 0
    }
  }

  (some(copy_file), some(review_file)) =
    (options.shared, options.review) else panic("without --new-sheet, Options has both")
  (map_path, copy_path, review_path) = (options.map.path(), copy_file.path(), review_file.path())
  if io.is_same_file(map_path, copy_path)
      or io.is_same_file(map_path, review_path)
      or io.is_same_file(copy_path, review_path) {
    fail SameFile {}
  }

  source = io.read(map_path)
  var rows = List<sheet.Row>()
  if options.sheet is some(file) {
    if io.is_same_file(file.path(), copy_path) or io.is_same_file(file.path(), review_path) {
      fail SheetIsOutput {}
    }

    rows = sheet_reader.read(io.read(file.path()))
  }

  map = kml_reader.read(source, Sheet.of(rows))
  margin = options.margin else 0
  shared = kml_writer.write(disclosure.disclose(map, margin))
  review = Review.of(map, margin)
  io.save_private(review_path, review.report())

  // Two names for a new file can't be compared until it exists. The review mustn't be left under
  // the copy's name, where it might be sent out.
  if io.is_same_file(copy_path, review_path) {
    io.remove(copy_path)
    fail SameFile {}
  }

  io.save(copy_path, shared)
  Console.print(review.summary())
  if review.finding_count() == 0 { :ready } else { :needs_review }
}

spec fn is_named_by(option: cli.File?, path: Path) -> Bool {
  option is some(file) and path == file.path()
}

spec fn is_not_the_map(options: Options, path: Path) -> Bool {
  any io.is_same_file(first, second) returned is_same {
    first == options.map.path() and second == path and not is_same
  }
}

spec fn is_not_the_sheet(options: Options, path: Path) -> Bool {
  options.sheet is none or any io.is_same_file(first, second) returned is_same {
    is_named_by(options.sheet, first) and second == path and not is_same
  }
}

fn start_sheet(map_path: Path, sheet_path: Path) -> Exit {
  // The save refuses an existing file too, but only once the map has been accepted.
  if io.exists(sheet_path) { fail io.error(sheet_path, :exists) }

  rows = sheet_writer.rows(kml_reader.read(io.read(map_path)))
  io.save_new_private(sheet_path, sheet_writer.write(rows))
  Console.print("Rows: {rows.size}.")
  :ready
}

fn carry_out(options: Options) -> Exit {
  new_sheet = options.new_sheet else return run(options)
  start_sheet(options.map.path(), new_sheet.path())
}

fn read_options() -> Options {
  options = cli.read<Options>("heritage-map")
  if margin_count() > 1 { fail cli.invalid("heritage-map", "--margin was given twice") }
  if options.sheet is none { return options }

  // Of two sheets only the last would be used, and the other's rows would be lost.
  cli.read<Options>("heritage-map", reject_repeats: true)
}

// `reject_repeats` would also refuse a second --copy or --review, which is allowed without a sheet.
fn margin_count() -> Int {
  arguments = Env.args()
  options_end = arguments.find_where(argument => argument == "--") else arguments.size
  arguments[..options_end].count(argument => argument.cut('=').0 == "--margin")
}

fn report(exit: Exit, message: Str) -> u8 {
  io.report(exit.code, "heritage-map: {system.unquoted_line(message)}")
}

fn main() -> u8 {
  options = read_options() catch e { return cli.report(e) }
  exit = carry_out(options) catch e {
    return match e {
      kml_reader.Refusal(refusal) => report(:refused, "nothing was written: {refusal.message()}")
      sheet_reader.Refusal(refusal) => report(:refused, "nothing was written: {refusal.message()}")
      SheetIsOutput(_) =>
        report(:failed, "the sheet can't be the same file as the copy or the review")
      SameFile(_) =>
        report(:failed, "the map, the copy and the review must be three different files")
      io.Error(error) => report(:failed, "{error}")
    }
  }

  exit.code
}
