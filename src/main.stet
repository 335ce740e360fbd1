// variants expand --symbols TABLE [FILE]
// variants clip --symbols TABLE [--show-stress] [--lead N] [FILE]
import cli
import io
import tasks
import ./entry
import ./flag { Flag }
import ./leading
import ./symbols { Symbols }

// Expands a dictionary's clipped pronunciations, or clips complete ones for print.
data Options {
  symbols: cli.File,  // the table of sound symbols
  show_stress: Bool,  // clip only: print every change of stress, as in ˈa-ˌ or ˈ---
  lead: Lead?,        // clip only: move form N of each entry to the front, counting from 1
  command: Command,
}
  where not show_stress or command is :clip(_), "--show-stress is only for clip",
    lead is none or command is :clip(_), "--lead is only for clip"

type Command =
  | expand(file: cli.FileOrDash?)  // write every pronunciation in full
  | clip(file: cli.FileOrDash?)    // clip each alternative to its shortest piece

Options is cli.Cli {
  symbols as "-s --symbols TABLE", lead as "--lead N", command as "COMMAND"
}

data Lead { number: leading.FormNumber }

Lead is Shown {
  fn text(self) -> Text { "{@number}" }
}

Lead is FromText {
  misfit = "must be a whole number of at least 1"

  fn read(text: Str) -> Lead? {
    digits = text.trim_prefix("+")
    if digits.is_empty() or not digits.bytes.all(byte => byte.is_digit()) { return none }

    // No entry has as many forms as an Int can count, so any larger number does the same.
    Lead { number: try leading.FormNumber.of(digits.to_int() else Int.max_value()) }
  }
}

const exit_flagged: u8 = 1
const exit_failed: u8 = 2

// An entry's cost grows much faster than its length, so without these one garbled line could end
// the run, or hold it up for hours. They're far more than a real word needs.
const max_entry_time = 1m
const max_entry_bytes = 1 << 30

// Something that stops the whole run.
type Failure { message: Text }

fn report(message: Str) { io.print_error("variants: {message}") }

fn read_symbols(file: cli.File) -> Symbols {
  text = io.read_text(file.path())
  Symbols.read(text) catch e {
    fail Failure { message: "{file.text()}, line {e.line_number}: {e.problem.message()}" }
  }
}

fn within_limits(line: Str, convert: concurrent fn(Str) -> entry.Outcome) -> entry.Outcome {
  limits = tasks.Limits { cpu: :total(max_entry_time), memory: max_entry_bytes }
  tasks.isolated(limits: limits, () => convert(line)) catch tasks.StopReport(stop) {
    flag: Flag = match stop.reason {
      :cpu => :too_slow
      :memory => :too_large
      :panic | :canceled | :shutdown => panic("only a limit stops an entry")
    }

    entry.give_up(line, flag)
  }
}

// Returns whether anything was flagged.
fn convert_lines(file: cli.FileOrDash?, convert: concurrent fn(Str) -> entry.Outcome) -> Bool {
  var line_number = 0, has_flags = false
  io.reader_or_stdin(file?.path()).each_line(bytes => {
    line_number += 1
    line = bytes.utf8() else fail Failure { message: "line {line_number} isn't UTF-8" }
    outcome = within_limits(line, convert)
    Console.print(outcome.line)
    for flagged in outcome.flagged {
      report("line {line_number}: \"{flagged.form}\" {flagged.flag.message()}")
      has_flags = true
    }

    if outcome.remark is some(remark) { report("line {line_number}: {remark}") }
  })

  has_flags
}

fn run(options: Options) -> u8 {
  symbols = read_symbols(options.symbols)
  has_flags = match options.command {
    :expand(file) => convert_lines(file, line => entry.expand(line, symbols))
    :clip(file) if options.lead is some(lead) => convert_lines(
      file,
      line => leading.clip_entry(line, lead.number, symbols, options.show_stress),
    )
    :clip(file) => convert_lines(file, line => entry.clip(line, symbols, options.show_stress))
  }

  if has_flags { exit_flagged } else { 0 }
}

fn main() -> u8 {
  options = cli.read<Options>("variants") catch e { return cli.report(e) }
  run(options) catch e {
    match e {
      Failure(failure) => report(failure.message)
      io.Error(error) => report("{error}")
    }

    exit_failed
  }
}
