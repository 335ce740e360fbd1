// variants expand|clip --symbols TABLE [FILE]
import cli
import io
import ./entry
import ./symbols { Symbols }

// Expands a dictionary's clipped pronunciations, or clips complete ones for print.
data Options {
  symbols: cli.File,  // the table of sound symbols
  command: Command,
}

type Command =
  | expand(file: cli.FileOrDash?)  // write every pronunciation in full
  | clip(file: cli.FileOrDash?)    // clip each alternative to its shortest piece

Options is cli.Cli { symbols as "-s --symbols TABLE", command as "COMMAND" }

const exit_flagged: u8 = 1
const exit_failed: u8 = 2

// Something that stops the whole run.
type Failure { message: Text }

fn report(message: Str) { io.print_error("variants: {message}") }

fn read_symbols(file: cli.File) -> Symbols {
  text = io.read_text(file.path())
  Symbols.read(text) catch e {
    fail Failure { message: "{file.text()}, line {e.line_number}: {e.problem.message()}" }
  }
}

// Returns whether anything was flagged.
fn convert_lines(file: cli.FileOrDash?, convert: fn(Str) -> entry.Outcome) -> Bool {
  var line_number = 0, has_flags = false
  io.reader_or_stdin(file?.path()).each_line(bytes => {
    line_number += 1
    line = bytes.utf8() else fail Failure { message: "line {line_number} isn't UTF-8" }
    outcome = convert(line)
    Console.print(outcome.line)
    for flagged in outcome.flagged {
      report("line {line_number}: \"{flagged.form}\" {flagged.flag.message()}")
      has_flags = true
    }
  })

  has_flags
}

fn run(options: Options) -> u8 {
  symbols = read_symbols(options.symbols)
  has_flags = match options.command {
    :expand(file) => convert_lines(file, line => entry.expand(line, symbols))
    :clip(file) => convert_lines(file, line => entry.clip(line, symbols))
  }

  if has_flags { exit_flagged } else { 0 }
}

fn main() -> u8 {
  options = cli.read<Options>("variants") catch e { return cli.report(e) }
  run(options) catch e {
    match e {
      Failure(failure) => report(failure.message)
      io.Error(error) => report("{error}")
    }

    exit_failed
  }
}
