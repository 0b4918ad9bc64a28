// mesh-mender [OPTIONS] INPUT OUTPUT
//
// Reads a binary STL file, writes a repaired one, and prints what it did and what's still wrong.
import cli
import io
import system
import ./holes/holes
import ./inspection
import ./mend
import ./report
import ./stl

// The only write is one save, which never goes to the file that was read.
claim never uses files except [io.read, io.is_same_file, io.is_within, io.save]

claim before io.save(target, _, _) {
  any io.read(source, _) returned _ { io.is_same_file(source, target) returned false }
}

// What's saved is INPUT's header, and its triangles as mended with the options that were given.
claim before io.save(_, bytes, _) {
  any cli.read<Options>(_, _, _, _, _) returned options {
    any io.read(source, _) returned contents {
      source == options.input.path() and bytes == repaired(contents, options)
    }
  }
}

// It's saved as OUTPUT, unless it isn't ready and there's a folder to hold it in. It's then saved
// there, once that file has been found not to be OUTPUT.
claim before io.save(target, _, _) {
  any cli.read<Options>(_, _, _, _, _) returned options {
    any stl.read(_) returned model {
      any mend.mend(_, _, _, _) returned mended {
        if options.hold is some(folder)
            and (not mended.is_printable() or model.length.may_lose_triangles()) {
          target == held_path(folder, input_name(options))
            and (io.is_within(target, options.output.path()) returned false
              or io.is_within(options.output.path(), target) returned false)
        } else {
          target == options.output.path()
        }
      }
    }
  }
}

// With --hold, nothing that's empty, has a bad edge or was cut short is saved but as the held file.
claim before io.save(target, bytes, _) {
  every cli.read<Options>(_, _, _, _, _) returned options {
    if options.hold is some(folder) and target != held_path(folder, input_name(options)) {
      (any stl.write(_, triangles) returned written {
        bytes == written and not triangles.is_empty() and inspection.is_watertight(triangles)
      }) and every io.read(_, _) returned contents { not stl.is_truncated(contents) }
    }
  }
}

// The header is kept.
claim before io.save(_, bytes, _) {
  any io.read(_, _) returned contents { bytes[..80] == contents[..80] }
}

spec fn repaired(contents: [u8], options: Options) -> [u8] {
  model = stl.read(contents) catch _ { return [] }
  limits = holes.Limits { max_size: options.max_hole, max_warp: options.max_warp }
  trim = if model.length.may_lose_triangles() { none } else { options.trim }
  stl.write(model.header, mend.mend(model.triangles, options.tolerance, limits, trim).triangles)
}

// Repairs a binary STL file for 3D printing, and reports any edges that still prevent it.
data Options {
  input: cli.File,            // the binary STL file to read
  output: cli.File,           // where to write the repaired file
  max_hole: Amount = 5.0,     // fill holes up to this wide, in the model's units
  max_warp: Amount = 0.1,     // how far a hole's rim may stray from flat, as a share of its width
  tolerance: Amount = 0.001,  // join corners on open edges that are at most this far apart
  trim: Amount?,              // drop inner walls, and fins and scraps up to this wide
  hold: cli.File?,            // save a model that isn't ready in this folder, instead of as OUTPUT
}

type Amount = F64 where it >= 0.0, "has to be 0 or more"

Options is cli.Cli {
  input as "INPUT",
  output as "OUTPUT",
  max_hole as "--max-hole SIZE",
  max_warp as "--max-warp SHARE",
  tolerance as "--tolerance DISTANCE",
  trim as "--trim SIZE",
  hold as "--hold FOLDER"
}

const exit_printable: u8 = 0
const exit_needs_attention: u8 = 1
const exit_bad_input: u8 = 2
const exit_not_written: u8 = 3

data Failure { exit_code: u8, message: Text } where exit_code >= exit_bad_input

fn read_model(options: Options) -> stl.Model {
  bytes = io.read(options.input.path()) catch e {
    fail Failure { exit_code: exit_bad_input, message: "{e}" }
  }

  stl.read(bytes) catch e {
    fail Failure { exit_code: exit_bad_input, message: "{e.message}" }
  }
}

// It was read as a file, so it has a name.
fn input_name(options: Options) -> Text {
  name = options.input.path().name() else panic("INPUT has no file name")
  system.decode_file_name(name.bytes)
}

// The name goes in as data, so it stays within the folder, and a link of that name isn't followed.
fn held_path(folder: cli.File, name: Str) -> Path { "{folder.path()}/{name}" }

// The same place as the report gives it.
fn held_as(folder: cli.File, name: Str) -> Text {
  if folder.text().ends_with("/") { "{folder.text()}{name}" } else { "{folder.text()}/{name}" }
}

// Saves in the folder `hold` if there is one, and otherwise as OUTPUT.
fn save(options: Options, hold: cli.File?, bytes: [u8]) {
  {
    if io.is_same_file(options.input.path(), options.output.path()) {
      fail Failure { exit_code: exit_bad_input, message: "OUTPUT would overwrite INPUT" }
    }

    if hold is some(folder) {
      held = held_path(folder, input_name(options))
      if io.is_same_file(options.input.path(), held) {
        fail Failure { exit_code: exit_bad_input, message: "the held file would overwrite INPUT" }
      }

      // Neither may exist yet, which `is_same_file` would need.
      output = options.output.path()
      if io.is_within(held, output) and io.is_within(output, held) {
        fail Failure { exit_code: exit_bad_input, message: "the held file would be OUTPUT" }
      }

      io.save(held, bytes)
    } else {
      io.save(options.output.path(), bytes)
    }
  } catch io.Error(e) {
    fail Failure { exit_code: exit_not_written, message: "{e}" }
  }
}

spec fn listing(lines: [Text]) -> [u8] { lines.flat_map(line => "{line}\n".bytes) }

proof fn first_line_is_listed(lines: [Text], words: Str) {
  require not lines.is_empty()
  claim if lines[0].contains(words) { listing(lines).contains(words) }
}

fn print_report(lines: [Text]) {
  claim if succeeds { io.printed() == listing(lines) }

  io.with_stdout(add => for line in lines { add("{line}\n") }) catch e {
    fail Failure { exit_code: exit_not_written, message: "the report is incomplete: {e}" }
  }
}

fn run(options: Options) -> u8 {
  // It ends with 0 or 1 only once it has saved the repaired model and printed the whole report.
  claim if succeeds {
    any stl.read(_) returned model {
      any mend.mend(_, _, _, _) returned mended {
        io.save(_, stl.write(model.header, mended.triangles), _) returned _
          and io.printed() == listing(
            report.lines(
              model,
              mended,
              options.trim is not none,
              if result == 1 and options.hold is some(folder) {
                held_as(folder, input_name(options))
              } else {
                none
              },
            )
          )
          and result
            == if mended.is_printable() and not model.length.may_lose_triangles() { 0 } else { 1 }
      }
    }
  }

  model = read_model(options)
  hole_limits = holes.Limits { max_size: options.max_hole, max_warp: options.max_warp }

  // If part of the model may be missing, a scrap may be all that's left of a part.
  trim = if model.length.may_lose_triangles() { none } else { options.trim }
  mended = mend.mend(model.triangles, options.tolerance, hole_limits, trim)
  is_ready = mended.is_printable() and not model.length.may_lose_triangles()
  hold = if is_ready { none } else { options.hold }
  save(options, hold, stl.write(model.header, mended.triangles))
  held = hold.map(folder => held_as(folder, input_name(options)))
  lines = report.lines(model, mended, options.trim is not none, held)
  print_report(lines)
  proof first_line_is_listed(lines, "The file is truncated")

  if is_ready { exit_printable } else { exit_needs_attention }
}

fn main() -> u8 {
  // A model is never saved in two places.
  claim io.save.calls.size <= 1

  // No failure of the repair passes for exit code 0 or 1.
  claim result >= 2 or cli.read<Options> failed _ or any run(_) returned code { code == result }

  // Once the options are accepted, it exits with 0 only if it saved a model that isn't empty and
  // has no bad edge.
  claim result != 0 or cli.read<Options> failed _ or any io.save(_, bytes, _) returned _ {
    any stl.write(_, triangles) returned written {
      bytes == written and not triangles.is_empty() and inspection.is_watertight(triangles)
    }
  }

  // A binary file that has its header is never refused, unless two of INPUT, OUTPUT and the held
  // file may be the same.
  claim after io.read(_, _) returned contents {
    contents.size < 84
      or not contents.has(0)
      or io.save called
      or io.is_same_file returned true
      or io.is_same_file failed _
      or io.is_within returned true
      or io.is_within failed _
  }

  // The last two of those exceptions are only for a run with --hold.
  claim before io.is_within(_, _) {
    any cli.read<Options>(_, _, _, _, _) returned options { options.hold is not none }
  }

  // A truncated file never exits with 0. Unless it's refused or there's a failure to write, the
  // report says that it's truncated.
  claim every io.read(_, _) returned contents {
    if stl.is_truncated(contents) {
      result >= 2
        or (result == 1 and io.printed() is some(out) and out.contains("The file is truncated"))
    }
  }

  // Nor does a file of which enough to hold a triangle was ignored, unless that was all zeros.
  claim every io.read(_, _) returned contents {
    every stl.read(_) returned model {
      if stl.has_more_after(contents, model.triangles.size) { result != 0 }
    }
  }

  options = cli.read<Options>("mesh-mender") catch e { return cli.report(e) }
  run(options) catch failure {
    io.report(failure.exit_code, "mesh-mender: {system.unquoted_line(failure.message)}")
  }
}
