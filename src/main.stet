// relayer DRAWING --standard FILE --out FILE
import cli
import io
import system
import ./drawing { Drawing }
import ./drawing_reader { read_drawing }
import ./guarantees { is_faithful, shows_statuses }
import ./remap { SuffixShortage }
import ./standard { Standard, read_standard }
import ./syntax { InputError }

// Remaps a drawing's layers onto a client's standard, so that every sheet still prints the same,
// and prints a report. Exits with 1 if some objects went to the review layer.
data Options {
  drawing: cli.File,   // the drawing's text export
  standard: cli.File,  // the client's layers and suffixes, and the mapping rules
  out: cli.File,       // where to write the remapped drawing
}

Options is cli.Cli {
  drawing as "DRAWING", standard as "-s --standard FILE", out as "-o --out FILE"
}

type Failure = bad_input(Text) | too_few_suffixes(Text) | write_failed(Text)

// The only change to any file is one atomic save, of --out, which is neither of the inputs.
claim never uses files except [files.read, io.save]

claim before io.save(path, _, is_durable) {
  is_durable and not io.save called and any cli.read<Options>(_, _, _, _, _) returned options {
    path == options.out.path()
      and is_another_file(options.drawing, options.out)
      and is_another_file(options.standard, options.out)
  }
}

// What's saved keeps rules 1 to 6 and 10, for the drawing and the standard that were loaded.
claim before io.save(_, saved, _) {
  last load<Drawing> returned original
    and last load<Standard> returned standard
    and last remap.remap returned delivery
    and saved == delivery.text.bytes
    and is_faithful(original, standard, read_drawing(delivery.text))
    and shows_statuses(original, standard, read_drawing(delivery.text))
}

// Nothing is saved for an export that stops in the middle of a line, or before its first sheet.
claim before io.save(_, _, _) {
  last load<Drawing>(file, _) returned original
    and not original.sheets.is_empty()
    and any io.read_text(path, _) returned text { path == file.path() and text.ends_with("\n") }
}

fn load<T: Owned>(file: cli.File, parse: pure fn(Str) -> T fails InputError) -> T {
  claim if succeeds {
    any io.read_text(path, _) returned text {
      path == file.path() and parse(text) returns parsed and identical(result, parsed)
    }
  }

  text = io.read_text(file.path()) catch e { fail Failure.bad_input("{e}") }
  parse(text) catch e {
    fail Failure.bad_input("{file.path()}:{e.line}: {e.message}")
  }
}

spec fn is_another_file(input: cli.File, out: cli.File) -> Bool {
  io.is_same_file(first: input.path(), second: out.path()) returned false
}

fn refuse_to_overwrite(input: cli.File, out: cli.File) {
  claim if succeeds { is_another_file(input, out) }

  is_same = io.is_same_file(input.path(), out.path()) catch e { fail Failure.write_failed("{e}") }
  if is_same {
    fail Failure.bad_input("--out would overwrite {input.path()}")
  }
}

// Returns whether any object needs review.
fn run(options: Options) -> Bool {
  // The other claims speak of what was loaded, so that has to be the files that were named.
  claim before load<Drawing>(file, _) { file.path() == options.drawing.path() }
  claim before load<Standard>(file, _) { file.path() == options.standard.path() }

  claim if io.write_stdout returned _ { succeeds }
  claim (fails :too_few_suffixes(_)) == remap.remap failed SuffixShortage { .. }
  claim if succeeds {
    last load<Drawing> returned original
      and last load<Standard> returned standard
      and result == guarantees.needs_review(original, standard)
  }

  claim if succeeds {
    io.save returned _
      and last remap.remap returned delivery
      and io.printed() == delivery.report.bytes
  }

  standard = load(options.standard, read_standard)
  original = load(options.drawing, read_drawing)
  refuse_to_overwrite(options.drawing, options.out)
  refuse_to_overwrite(options.standard, options.out)
  delivery = remap.remap(original, standard) catch SuffixShortage { explanation } {
    fail Failure.too_few_suffixes(explanation)
  }

  io.save(options.out.path(), delivery.text) catch e { fail Failure.write_failed("{e}") }
  io.write_stdout(delivery.report) catch e {
    fail Failure.write_failed("the drawing was written, but its report was lost: {e}")
  }

  delivery.needs_review
}

fn report_error(exit_code: u8, message: Str) -> u8 {
  io.report(exit_code, "relayer: {system.unquoted_line(message)}")
}

fn main() -> u8 {
  claim cli.read<Options> called
  claim after cli.read<Options>(_, _, _, _, _) returned _ { run called }
  claim (result == 1) == run returned true
  claim if run called { (result == 0) == run returned false }
  claim (result == 3) == run failed :too_few_suffixes(_)
  claim if result is 2 | 3 { io.save never called }

  options = cli.read<Options>("relayer") catch e { return cli.report(e) }
  needs_review = run(options) catch failure {
    return match failure {
      :bad_input(message) => report_error(2, message)
      :too_few_suffixes(explanation) => {
        io.print_error(explanation.trim_end())
        report_error(3, "nothing was written, since merging these groups would change a sheet")
      }
      :write_failed(message) => report_error(4, message)
    }
  }

  if needs_review { report_error(1, "some objects went to the review layer") } else { 0 }
}
