// Carries out the command line's job. This is the only module that reads or writes a file.
import cli
import io
import system
import ./disclosure
import ./kml_reader
import ./kml_writer
import ./options { CopyJob, Job }
import ./review { Review }
import ./sheet { Sheet }
import ./sheet_reader
import ./sheet_writer

table Exit     | code: u8 {
  ready        | 0
  refused      | 1
  failed       | 2
  needs_review | 3
}

type SameFile {}
type SheetIsOutput {}

// The copy is only ever saved after its review, and there's no other way to write a file.
claim before io.save(_, _, _) { io.save_private returned _ }
claim never uses files except [files.read, io.save, io.save_private, io.save_new_private, io.remove]
claim never uses io.save except [make_copy]
claim never uses io.save_private except [make_copy]
claim never uses io.remove except [make_copy]
claim never uses io.save_new_private except [start_sheet]

fn make_copy(job: CopyJob) -> Exit {
  // The copy's file only gets the copy, once the review of the same map is in the review's file.
  claim before io.save(path, saved, _) {
    path == job.shared and any kml_reader.read(_, _) returned read_map {
      saved == kml_writer.write(disclosure.disclose(read_map, job.margin))
        and any io.save_private(private_path, private) returned _ {
          private_path == job.review and private == Review.of(read_map, job.margin).report()
        }
    }
  }

  // No file is written or removed until the system has said that it isn't the office's map.
  claim before io.save(path, _, _) { is_not_the_map(job, path) }
  claim before io.save_private(path, _) { is_not_the_map(job, path) }
  claim before io.remove(path, _) { is_not_the_map(job, path) }

  // Nor until it has said that it isn't the office's sheet.
  claim before io.save(path, _, _) { is_not_the_sheet(job, path) }
  claim before io.save_private(path, _) { is_not_the_sheet(job, path) }
  claim before io.remove(path, _) { is_not_the_sheet(job, path) }

  // If there's a sheet, the map is only ever read with all its rows.
  claim before kml_reader.read(_, used) {
    if job.sheet is none {
      used.rows.is_empty()
    } else {
      any sheet_reader.read(_) returned read_rows { used.rows == read_rows }
    }
  }

  // Staff are only told that the copy is ready if the review found nothing.
  claim if succeeds and result == :ready {
    any kml_reader.read(_, _) returned read_map {
      Review.of(read_map, job.margin).finding_count() == 0
    }
  }

  refuse_same_files(job)
  source = io.read(job.map)
  refuse_sheet_as_output(job)
  map = kml_reader.read(source, read_sheet(job.sheet))

  shared = kml_writer.write(disclosure.disclose(map, job.margin))
  review = Review.of(map, job.margin)
  save_outputs(job, shared, review.report())
  Console.print(review.summary())
  if review.finding_count() == 0 { :ready } else { :needs_review }
}

spec fn is_not_the_map(job: CopyJob, path: Path) -> Bool {
  any io.is_same_file(first, second) returned is_same {
    first == job.map and second == path and not is_same
  }
}

spec fn is_not_the_sheet(job: CopyJob, path: Path) -> Bool {
  job.sheet is none or any io.is_same_file(first, second) returned is_same {
    job.sheet == first and second == path and not is_same
  }
}

fn refuse_same_files(job: CopyJob) {
  if io.is_same_file(job.map, job.shared)
      or io.is_same_file(job.map, job.review)
      or io.is_same_file(job.shared, job.review) {
    fail SameFile {}
  }
}

fn refuse_sheet_as_output(job: CopyJob) {
  path = job.sheet else return
  if io.is_same_file(path, job.shared) or io.is_same_file(path, job.review) {
    fail SheetIsOutput {}
  }
}

fn read_sheet(path: Path?) -> Sheet {
  Sheet.of(if path is some(given) { sheet_reader.read(io.read(given)) } else { [] })
}

fn save_outputs(job: CopyJob, shared: Str, review: Str) {
  io.save_private(job.review, review)

  // Two names for a new file can't be compared until it exists. The review mustn't be left under
  // the copy's name, where it might be sent out.
  if io.is_same_file(job.shared, job.review) {
    io.remove(job.shared)
    fail SameFile {}
  }

  io.save(job.shared, shared)
}

fn start_sheet(map_path: Path, sheet_path: Path) -> Exit {
  // The save refuses an existing file too, but only once the map has been accepted.
  if io.exists(sheet_path) { fail io.error(sheet_path, :exists) }

  rows = sheet_writer.rows(kml_reader.read(io.read(map_path)))
  io.save_new_private(sheet_path, sheet_writer.write(rows))
  Console.print("Rows: {rows.size}.")
  :ready
}

fn carry_out(job: Job) -> Exit {
  match job {
    :make_copy(copy_job) => make_copy(copy_job)
    :start_sheet(map_path, sheet_path) => start_sheet(map_path, sheet_path)
  }
}

fn report(exit: Exit, message: Str) -> u8 {
  io.report(exit.code, "heritage-map: {system.unquoted_line(message)}")
}

fn main() -> u8 {
  job = options.read_job() catch e { return cli.report(e) }
  exit = carry_out(job) catch e {
    return match e {
      kml_reader.Refusal(refusal) => report(:refused, "nothing was written: {refusal.message()}")
      sheet_reader.Refusal(refusal) => report(:refused, "nothing was written: {refusal.message()}")
      SheetIsOutput(_) =>
        report(:failed, "the sheet can't be the same file as the copy or the review")
      SameFile(_) =>
        report(:failed, "the map, the copy and the review must be three different files")
      io.Error(error) => report(:failed, "{error}")
    }
  }

  exit.code
}
