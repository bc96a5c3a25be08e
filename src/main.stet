// carrier-share [FILE]
import cli
import io
import system
import ./damage { Damage }
import ./segment { Delimiters }
import ./splitter { Splitter }

// Copies cargo messages, a segment at a time.
data Options {
  file: cli.FileOrDash?,  // the messages, or else standard input
}

Options is cli.Cli { file as "FILE" }

fn run(options: Options) {
  var input = io.reader_or_stdin(options.file?.path())
  var splitter = Splitter(Delimiters {})
  io.with_stdout(write => {
    while input.next() is some(chunk) {
      for byte in chunk {
        if splitter.ends_before(byte) { write(splitter.take_segment().bytes()) }
        splitter.push(byte)
      }
    }

    if splitter.finish() is some(last) { write(last.bytes()) }
  })
}

fn report(exit_code: u8, message: Str) -> u8 {
  io.report(exit_code, "carrier-share: {system.unquoted_line(message)}")
}

fn main() -> u8 {
  options = cli.read<Options>("carrier-share") catch e { return cli.report(e) }
  run(options) catch failure {
    return match failure {
      Damage(damage) => report(1, "{damage.place.describe()}: {damage.reason.message()}")
      io.Error(error) => report(2, "{error}")
    }
  }

  0
}
