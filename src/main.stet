// teardown NOTES
//
// This is the only module that reads or writes anything.
import cli
import io
import system
import ./entries { Mistake }
import ./notes

// Lists the parts in a camera's notes.
data Options {
  notes: cli.File,  // what covers what, which screws hold what, and what lifts out whole
}

Options is cli.Cli { notes as "NOTES" }

// Each case holds the message for the user.
type Failure = bad_notes(Text) | read_failed(Text) | write_failed(Text)

fn run(options: Options) {
  text = io.read_text(options.notes.path()) catch e { fail Failure.read_failed("{e}") }
  camera = notes.parse(text) catch Mistake(mistake) {
    fail Failure.bad_notes("line {mistake.line}: {mistake.message}")
  }

  output = camera.items.map(item => "{item.name}\n").join("")
  io.with_stdout(add => add(output)) catch e { fail Failure.write_failed("{e}") }
}

fn report_error(exit_code: u8, message: Str) -> u8 {
  io.report(exit_code, "teardown: {system.unquoted_line(message)}")
}

fn main() -> u8 {
  options = cli.read<Options>("teardown") catch e { return cli.report(e) }
  run(options) catch failure {
    return match failure {
      :bad_notes(message) => report_error(1, message)
      :read_failed(message) => report_error(2, message)
      :write_failed(message) => report_error(3, message)
    }
  }

  0
}
