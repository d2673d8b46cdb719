// heritage-map MAP --copy FILE
import cli
import io
import system
import ./disclosure
import ./kml_reader
import ./kml_writer

// Makes an outside copy of a KML map, with restricted places replaced by coarse areas.
data Options {
  map: cli.File,
  shared: cli.File,  // where to write the KML to share
}

Options is cli.Cli { map as "MAP", shared as "--copy FILE" }

table Exit    | code: u8 {
  ready       | 0
  refused_map | 1
  failed      | 2
}

type SameFile {}

fn run(options: Options) -> Exit {
  (map_path, copy_path) = (options.map.path(), options.shared.path())
  if io.is_same_file(map_path, copy_path) { fail SameFile {} }

  map = kml_reader.read(io.read(map_path))
  io.save(copy_path, kml_writer.write(disclosure.disclose(map)))
  :ready
}

fn report(exit: Exit, message: Str) -> u8 {
  io.report(exit.code, "heritage-map: {system.unquoted_line(message)}")
}

fn main() -> u8 {
  options = cli.read<Options>("heritage-map") catch e { return cli.report(e) }
  exit = run(options) catch e {
    return match e {
      kml_reader.Refusal(refusal) =>
        report(:refused_map, "nothing was written: {refusal.message()}")
      SameFile(_) => report(:failed, "the map and the copy must be different files")
      io.Error(error) => report(:failed, "{error}")
    }
  }

  exit.code
}
