// The command that drives the library. Only this module reads or prints anything.
import cli
import io
import json
import system
import time
import ./exhibition
import ./report
import ./report_text
import ./what_if

// Plans the swaps that keep fragile objects within their light allowances.
data Options {
  as_json: Bool,  // print JSON
  command: Command,
}

type Command =
  | plan(file: cli.FileOrDash)                // plan every case's swaps
  | deadline(file: cli.FileOrDash, Question)  // find when one object must come down

data Question {
  object: Text,
  case: Text,
  up: time.Date?,  // when it goes up, if that isn't the plan's first day
}

Question is cli.Cli {
  object as "--object NAME", case as "--case NAME", up as "--up DATE"
}

Options is cli.Cli { as_json as "--json", command as "COMMAND" }

fn answer(options: Options) -> Text {
  match options.command {
    :plan(file) => {
      plan = report.plan(read_exhibition(file))
      if options.as_json { json_text(plan) } else { report_text.plan_text(plan) }
    }
    :deadline(file, asked) => {
      display = what_if.deadline(read_exhibition(file), asked.object, asked.case, asked.up)
      if options.as_json { json_text(display) } else { report_text.deadline_text(display) }
    }
  }
}

fn read_exhibition(file: cli.FileOrDash) -> exhibition.Exhibition {
  exhibition.read(io.reader_or_stdin(file.path()).read_all())
}

fn json_text<T: json.Json>(value: T) -> Text { json.pretty(json.encode(value)) + "\n" }

fn complain(exit_code: u8, message: Str) -> u8 {
  io.report(exit_code, "light-budget: {system.unquoted_line(message)}")
}

fn main() -> u8 {
  options = cli.read<Options>("light-budget") catch e { return cli.report(e) }
  output = answer(options) catch e { return complain(2, "{e}") }
  io.with_stdout(add => add(output)) catch e { return complain(3, "output was lost: {e}") }
  0
}
