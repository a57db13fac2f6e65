// closing [--json] [FILE]
//
// Reads a sale as JSON, and prints its settlement.
import cli
import io
import json
import system
import ./closing
import ./report

// Prints the closing statements and payees for a sale, which is read as JSON from FILE or from
// standard input.
data Options {
  file: cli.File?,
  as_json: Bool,  // print JSON instead of text
}

Options is cli.Cli { file as "FILE", as_json as "--json" }

fn render(input: [u8], as_json: Bool) -> Text {
  settlement = closing.settle(json.decode_strict<closing.Sale>(input))
  if as_json { "{json.pretty(json.encode(settlement))}\n" } else { report.text(settlement) }
}

// Prints the message on standard error, with any control characters escaped, and returns the code.
fn report_error(exit_code: u8, message: Str) -> u8 {
  io.report(exit_code, "closing: {system.unquoted_line(message)}")
}

fn main() -> u8 {
  options = cli.read<Options>("closing") catch e { return cli.report(e) }
  input = io.reader_or_stdin(options.file?.path()).read_all() catch e {
    return report_error(2, "{e}")
  }

  output = render(input, options.as_json) catch e { return report_error(1, "{e}") }
  io.with_stdout(add => add(output)) catch e {
    return report_error(3, "the output is incomplete: {e}")
  }

  0
}
