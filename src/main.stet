// carrier-share --layout FILE --line CODE [--out FILE] [FILE]
import cli
import io
import system
import ./container { LineCode }
import ./damage { Damage }
import ./filter { Filter }
import ./layout
import ./warning { Warning }

// Filters cargo messages down to one shipping line's boxes.
data Options {
  layout: cli.File,       // the JSON file that describes the messages
  line: LineCodes,        // a code by which the messages name the line
  out: cli.File?,         // save the share here, whole or not at all, instead of printing it
  file: cli.FileOrDash?,  // the messages, or else standard input
}

type LineCodes = List<LineCode> where not it.is_empty()

Options is cli.Cli { line as "--line CODE", file as "FILE" }

type OverwritesInput {}

fn run(options: Options) {
  // A share never passes for complete if the filter refused it, or didn't check how it ends.
  claim if succeeds { Filter.finish returned _ and Filter.feed never failed }

  layout_path = options.layout.path()
  input_path = options.file?.path()
  out_path = options.out?.path()
  if out_path is some(out) and io.stat(out)?.kind == :file {
    // That would destroy every other line's data.
    if io.is_same_file(out, input_path else "/dev/stdin") { fail OverwritesInput {} }
    if io.is_same_file(out, layout_path) { fail OverwritesInput {} }
  }

  rules = layout.parse(io.read(layout_path))
  var input = io.reader_or_stdin(input_path)
  io.save_or_print(out_path, write => write_share(edit input, rules, options.line, write))
}

fn write_share(
  edit input: io.Reader,
  rules: layout.Layout,
  codes: [LineCode],
  write: fn([u8]) fails io.Error,
) {
  var filter = Filter(rules, codes)
  while input.next() is some(chunk) {
    invariant filter.is_ready()  // A filter is never used after it has refused something.

    write(filter.feed(chunk, warn))
  }

  write(filter.finish(warn))
}

fn warn(warning: Warning) {
  io.print_error("carrier-share: {warning.place.describe()}: {warning.concern.message()}")
}

fn report(exit_code: u8, message: Str) -> u8 {
  io.report(exit_code, "carrier-share: {system.unquoted_line(message)}")
}

fn main() -> u8 {
  options = cli.read<Options>("carrier-share") catch e { return cli.report(e) }
  run(options) catch failure {
    return match failure {
      Damage(damage) => report(1, "{damage.place.describe()}: {damage.reason.message()}")
      layout.Invalid(invalid) => report(2, "the layout is invalid: {invalid.message}")
      OverwritesInput(_) => report(2, "--out names one of the input files")
      io.Error(error) => report(2, "{error}")
    }
  }

  0
}
