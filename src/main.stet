// teardown NOTES [PART] [--remove] [--chart FILE]
//
// This is the only module that reads or writes anything.
import cli
import io
import system
import ./camera { Camera, Id, Job, name_key }
import ./chart
import ./checklist
import ./entries { Mistake }
import ./notes
import ./plan

// Nothing is ever saved over a file that was read, by any route.
claim before io.save_or_print(output, _) {
  every io.read_text(input, _) returned _ {
    output is some(path) and io.is_same_file(path, input) returned false
  }
}

claim never uses files except [files.read, io.save_or_print]

// The plan is for the camera that the notes describe, with nothing changed on the way.
claim before plan.make(camera, _) {
  any io.read_text(_, _) returned text {
    any notes.parse(parsed) returned built { parsed == text and built == camera }
  }
}

// Works out what must come off a camera to reach one part.
data Options {
  notes: cli.File,         // what covers what, which screws hold what, and what lifts out whole
  part: Text?,             // the part to reach. Leave it out to list the parts
  remove: Bool,            // take the part itself off too
  chart: cli.FileOrDash?,  // save the chart as SVG
} where part is not none or (not remove and chart is none), "--remove and --chart need a PART"

Options is cli.Cli {
  notes as "NOTES", part as "PART", remove as "-r --remove", chart as "-o --chart FILE"
}

// Each case holds the message for the user.
type Failure = cannot_plan(Text) | bad_input(Text) | write_failed(Text)

fn run(options: Options) {
  // The job is the one that she asked for.
  claim before plan.make(planned, asked) {
    asked.targets is [target]
      and target.is_taken == options.remove
      and options.part is some(name)
      and planned.items.get(target.item) is some(item)
      and name_key(item.name) == name_key(name)
  }

  text = io.read_text(options.notes.path()) catch e { fail Failure.bad_input("{e}") }
  camera = notes.parse(text) catch Mistake(mistake) {
    fail Failure.cannot_plan("line {mistake.line}: {mistake.message}")
  }

  part = options.part else return print(camera.items.map(item => "{item.name}\n").join(""))
  named = [find_part(camera, part)]
  job = if options.remove { Job(camera, [], named) } else { Job(camera, named, []) }
  teardown = plan.make(camera, job) catch deadlock {
    fail Failure.cannot_plan(deadlock.explain(camera))
  }

  if options.chart is some(output) {
    path = output.path() else return print(chart.draw(teardown))
    save_chart(path, chart.draw(teardown), options.notes.path())
  }

  print(checklist.write(teardown))
}

fn save_chart(path: Path, svg: Str, notes_path: Path) {
  claim before io.save_or_print(_, _) { io.is_same_file(path, notes_path) returned false }

  is_notes = io.is_same_file(path, notes_path) catch e { fail Failure.write_failed("{e}") }
  if is_notes {
    fail Failure.bad_input("the chart would overwrite the notes")
  }

  io.save_or_print(path, add => add(svg)) catch e { fail Failure.write_failed("{e}") }
}

fn find_part(camera: Camera, name: Str) -> Id {
  if camera.find(name) is some(id) { return id }

  key = name_key(name)
  similar = camera.items.filter(item => name_key(item.name).contains(key))
  names = similar.map(item => "\"{item.name}\"").join(" or ")
  hint = if similar.is_empty() { "" } else { ". Did you mean {names}?" }
  fail Failure.cannot_plan("the notes have no \"{name}\"{hint}")
}

fn print(text: Str) {
  io.with_stdout(add => add(text)) catch e { fail Failure.write_failed("{e}") }
}

fn report_error(exit_code: u8, message: Str) -> u8 {
  io.report(exit_code, "teardown: {system.unquoted_line(message)}")
}

fn main() -> u8 {
  options = cli.read<Options>("teardown") catch e { return cli.report(e) }
  run(options) catch failure {
    return match failure {
      :cannot_plan(message) => report_error(1, message)
      :bad_input(message) => report_error(2, message)
      :write_failed(message) => report_error(3, message)
    }
  }

  0
}
