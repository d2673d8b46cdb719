// Reads the command line, which asks for one of two jobs:
//
//     heritage-map MAP --copy FILE --review FILE [--sheet FILE] [--margin METERS]
//     heritage-map MAP --new-sheet FILE
import cli
import system
import ./margins { Margin }

pub type Job = make_copy(CopyJob) | start_sheet(map: Path, new_sheet: Path)
pub data CopyJob { map: Path, shared: Path, review: Path, sheet: Path?, margin: Margin }

// Makes an outside copy of a KML map, with restricted places replaced by coarse areas.
data Options {
  map: cli.File,
  shared: cli.File?,     // where to write the KML to share (required without --new-sheet)
  review: cli.File?,     // where to write the private review (required without --new-sheet)
  sheet: cli.File?,      // a CSV sheet of levels and other names
  margin: Margin?,       // widen the areas to at least this far from restricted places (0 to 3000)
  new_sheet: cli.File?,  // only start a CSV sheet of the map's places, in this new file
}

Options is cli.Cli {
  map as "MAP",
  shared as "--copy FILE",
  review as "--review FILE",
  sheet as "--sheet FILE",
  margin as "--margin METERS",
  new_sheet as "--new-sheet FILE"
}

pub fn read_job() -> Job {
  options = cli.read<Options>("heritage-map")
  job = options.job()
  if refused_repeat(repeated_options(), has_sheet: options.sheet is not none) is some(name) {
    fail wrong("{system.unquoted_line(name)} was given twice")
  }

  job
}

fn wrong(message: LogLine) -> cli.Error { cli.invalid("heritage-map", message) }

fn Options.job(self) -> Job {
  // Each file is used for what its option says, and no sheet or margin is lost.
  claim if succeeds and result is :make_copy(job) {
    job.map == @map.path()
      and is_named_by(@shared, job.shared)
      and is_named_by(@review, job.review)
      and (if job.sheet is some(sheet) { is_named_by(@sheet, sheet) } else { @sheet is none })
      and job.margin == (@margin else 0)
  }

  if @new_sheet is some(new_sheet) {
    if @margin is not none { fail wrong("--new-sheet can't be used with --margin") }
    if @shared is not none or @review is not none or @sheet is not none {
      fail wrong("--new-sheet can't be used with --copy, --review or --sheet")
    }

    return :start_sheet(@map.path(), new_sheet.path())
  }

  shared = @shared else fail wrong("--copy is needed")
  review = @review else fail wrong("--review is needed")
  :make_copy(CopyJob {
    map: @map.path(),
    shared: shared.path(),
    review: review.path(),
    sheet: @sheet?.path(),
    margin: @margin else 0,
  })
}

spec fn is_named_by(option: cli.File?, path: Path) -> Bool {
  option is some(file) and path == file.path()
}

// An option's last value is the one that's used. But of two margins that may be the narrower, and
// of two sheets, one's rows would be lost. So --margin is never repeated, and with a sheet, no
// option is.
fn refused_repeat(repeats: [Text], has_sheet: Bool) -> Text? {
  if repeats.has("--margin") { return "--margin" }
  if has_sheet { repeats.first() } else { none }
}

// Returns an option's name each time that it's given again. Once `cli.read` has accepted the
// arguments, none before `--` begins with two dashes unless it's an option.
fn repeated_options() -> List<Text> {
  var seen = Set<Text>(), repeats = List<Text>()
  for argument in Env.args() {
    if argument == "--" { break }
    name = argument.cut('=').0
    if name.starts_with("--") and not seen.add(name) { repeats.push(name) }
  }

  repeats
}
