// resettle [FILE] [--json]
//
// The command that drives the library. It reads a Restoration as JSON, and prints its Settlement.
import cli
import io
import json
import resettlement { Problem, Restoration }
import system

// Resettles a restoration's funding after its work has changed.
data Options {
  file: cli.FileOrDash?,  // the restoration, as JSON (default: standard input)
  json: Bool,             // print JSON in place of a statement
}

Options is cli.Cli { file as "FILE" }

// Decoding is strict, since a misspelled "cap" would otherwise leave its backer with none.
fn respond(input: [u8], as_json: Bool) -> Text {
  result = resettlement.resettle(json.decode_strict<Restoration>(input))
  if as_json {
    json.pretty(json.encode(result)) + "\n"
  } else {
    resettlement.write_statement(result)
  }
}

// A path in the JSON counts from 0, but revisions are numbered from 1.
fn explain(error: json.Error) -> Text {
  rest = error.path.strip_prefix("earlier_revisions[") else return "{error}"
  index = rest.cut(']').0.to_int() else return "{error}"
  "in revision {index + 1}, {error}"
}

fn complain(exit_code: u8, message: Str) -> u8 {
  io.report(exit_code, "resettle: {system.unquoted_line(message)}")
}

// Returns the exit code.
fn print(output: Str) -> u8 {
  io.with_stdout(add => add(output)) catch e { return complain(3, "the output is incomplete: {e}") }

  0
}

fn main() -> u8 {
  options = cli.read<Options>("resettle", prints_help: false) catch e {
    if e.reason is not :help { return cli.report(e) }
    return print(e.help.map(line => "{line}\n").join(""))
  }

  input = io.reader_or_stdin(options.file?.path()).read_all() catch e { return complain(2, "{e}") }
  output = respond(input, options.json) catch e {
    return match e {
      json.Error(error) => complain(1, explain(error))
      Problem(problem) => complain(1, "{problem}")
    }
  }

  print(output)
}
