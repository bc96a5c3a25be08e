// carrier-share --layout FILE --line CODE [--out FILE] [FILE]
// carrier-share --layout FILE --roster FILE --into FOLDER [FILE]
import cli
import error
import file_trees
import io
import system
import ./container { LineCode }
import ./damage { Damage }
import ./distributor { Delivery, Distributor }
import ./filter { Filter }
import ./layout
import ./roster
import ./warning { Warning }

// Filters cargo messages down to one shipping line's boxes, or shares them among a roster of lines.
data Options {
  layout: cli.File,       // the JSON file that describes the messages
  line: List<LineCode>,   // a code by which the messages name the line
  out: cli.File?,         // save the share here, whole or not at all, instead of printing it
  roster: cli.File?,      // the JSON file that lists all the lines, instead of --line
  into: cli.File?,        // the new folder for their shares
  file: cli.FileOrDash?,  // the messages, or else standard input
}
  where (roster is none) == (into is none), "--roster and --into go together",
    roster is none or (line.is_empty() and out is none), "--roster can't go with --line or --out",
    roster is not none or not line.is_empty(), "--line or --roster is required"

Options is cli.Cli {
  line as "--line CODE", into as "--into FOLDER", file as "FILE"
}

type OverwritesInput {}

fn run(options: Options) {
  claim if succeeds { share_with_line returned _ or share_among_lines returned _ }

  if options.roster is some(lines) and options.into is some(folder) {
    share_among_lines(options, lines.path(), folder.path())
  } else {
    share_with_line(options)
  }
}

fn share_with_line(options: Options) {
  // A share never passes for complete if the filter refused it, or didn't check how it ends.
  claim if succeeds { Filter.finish returned _ and Filter.feed never failed }

  layout_path = options.layout.path()
  input_path = options.file?.path()
  out_path = options.out?.path()
  if out_path is some(out) and io.stat(out)?.kind == :file {
    // That would destroy every other line's data.
    if io.is_same_file(out, input_path else "/dev/stdin") { fail OverwritesInput {} }
    if io.is_same_file(out, layout_path) { fail OverwritesInput {} }
  }

  rules = layout.parse(io.read(layout_path))
  var input = io.reader_or_stdin(input_path)
  io.save_or_print(out_path, write => write_share(edit input, rules, options.line, write))
}

fn write_share(
  edit input: io.Reader,
  rules: layout.Layout,
  codes: [LineCode],
  write: fn([u8]) fails io.Error,
) {
  var filter = Filter(rules, codes)
  while input.next() is some(chunk) {
    invariant filter.is_ready()  // A filter is never used after it has refused something.

    write(filter.feed(chunk, warn))
  }

  write(filter.finish(warn))
}

fn share_among_lines(options: Options, roster_path: Path, folder: Path) {
  claim if succeeds {
    file_trees.save_tree_with returned _ and io.write_stdout returned _
  }

  // The report comes only after the folder is complete, and that only if nothing was refused.
  claim never uses Stdout except [io.write_stdout]
  claim before io.write_stdout(_) { file_trees.save_tree_with returned _ }
  claim before file_trees.save_tree_with(_, _, _) {
    Distributor.finish returned _ and Distributor.feed never failed
  }

  // The disk is changed in no way but by the save that's whole or not at all.
  claim never uses files except [
    files.read,
    file_trees.save_tree_with,
    file_trees.TreeWriter.add_file,
  ]

  rules = layout.parse(io.read(options.layout.path()))
  lines = roster.parse(io.read(roster_path), rules)

  // The save checks this too, but by then a pipe would have been used up.
  if io.exists(folder) { fail io.error(folder, :exists) }

  var input = io.reader_or_stdin(options.file?.path())
  var distributor = Distributor(rules, lines)
  while input.next() is some(chunk) { distributor.feed(chunk, warn) }

  distributor.finish(warn)
  save_folder(folder, distributor.deliveries)
  io.write_stdout(distributor.report.text())
}

fn save_folder(folder: Path, deliveries: [Delivery]) {
  // The files get the usual permissions, as `--out` does.
  tree_options = system.TreeOptions { max_total_bytes: Size.largest(), mode: 0o666 }
  file_trees.save_tree_with(folder, tree_options, tree => {
    for delivery in deliveries {
      if delivery.bytes.is_empty() { continue }
      tree.add_file("{delivery.line.name}.edi", add => add(delivery.bytes))
    }
  })
}

fn warn(warning: Warning) {
  io.print_error("carrier-share: {warning.place.describe()}: {warning.concern.message()}")
}

// Prints an error, and returns its exit code.
fn complain(exit_code: u8, message: Str) -> u8 {
  io.report(exit_code, "carrier-share: {system.unquoted_line(message)}")
}

fn main() -> u8 {
  options = cli.read<Options>("carrier-share") catch e { return cli.report(e) }
  run(options) catch failure {
    return match failure {
      Damage(damage) => complain(1, "{damage.place.describe()}: {damage.reason.message()}")
      layout.Invalid(invalid) => complain(2, "the layout is invalid: {invalid.message}")
      roster.Invalid(invalid) => complain(2, "the roster is invalid: {invalid.message}")
      OverwritesInput(_) => complain(2, "--out names one of the input files")
      io.Error(problem) => complain(2, "{problem}")
      error.Error(problem) => complain(2, "can't save the folder: {problem.detail()}")
    }
  }

  0
}
