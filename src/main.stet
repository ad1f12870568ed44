// teardown NOTES [PART...] [--remove] [--take PART]... [--chart FILE]
//
// This is the only module that reads or writes anything.
import cli
import io
import system
import ./camera { Camera, Id, Job, name_key }
import ./chart
import ./checklist
import ./entries { Mistake }
import ./notes
import ./plan

// Nothing is ever saved over a file that was read, by any route.
claim before io.save_or_print(output, _) {
  every io.read_text(input, _) returned _ {
    output is some(path) and io.is_same_file(path, input) returned false
  }
}

claim never uses files except [files.read, io.save_or_print]

// The plan is for the camera that the notes describe, with nothing changed on the way.
claim before plan.make(camera, _) {
  any io.read_text(_, _) returned text {
    any notes.parse(parsed) returned built { parsed == text and built == camera }
  }
}

// Works out what must come off a camera to reach some of its parts.
data Options {
  notes: cli.File,         // what covers what, which screws hold what, and what lifts out whole
  parts: List<Text>,       // the parts to reach. Name none to list the parts
  remove: Bool,            // take all of those parts off too
  taken: List<Text>,       // a part to take off
  chart: cli.FileOrDash?,  // save the chart as SVG
}
  where parts.size + taken.size > 0 or (not remove and chart is none),
    "--remove and --chart need a PART"

Options is cli.Cli {
  notes as "NOTES",
  parts as "PART",
  remove as "-r --remove",
  taken as "--take PART",
  chart as "-o --chart FILE"
}

// Each case holds the message for the user.
type Failure = cannot_plan(Text) | bad_input(Text) | write_failed(Text)

// The job has every part that she named and no other, and takes off just those that she said to.
spec fn is_as_asked(camera: Camera, job: Job, options: Options) -> Bool {
  (every name in options.parts {
    any target in job.targets { camera.find(name) == target.item }
  })
    and (every name in options.taken {
      any target in job.targets { camera.find(name) == target.item }
    })
    and every target in job.targets {
      is_operand = any name in options.parts { camera.find(name) == target.item }
      is_option = any name in options.taken { camera.find(name) == target.item }
      (is_operand or is_option)
        and target.is_taken == (is_option or (is_operand and options.remove))
    }
}

fn run(options: Options) {
  claim before plan.make(planned, asked) { is_as_asked(planned, asked, options) }

  text = io.read_text(options.notes.path()) catch e { fail Failure.bad_input("{e}") }
  camera = notes.parse(text) catch Mistake(mistake) {
    fail Failure.cannot_plan("line {mistake.line}: {mistake.message}")
  }

  if options.parts.is_empty() and options.taken.is_empty() {
    return print(camera.items.map(item => "{item.name}\n").join(""))
  }

  job = job_for(camera, options)
  teardown = plan.make(camera, job) catch deadlock {
    fail Failure.cannot_plan(deadlock.explain(camera))
  }

  if options.chart is some(output) {
    path = output.path() else return print(chart.draw(teardown))
    save_chart(path, chart.draw(teardown), options.notes.path())
  }

  print(checklist.write(teardown))
}

fn save_chart(path: Path, svg: Str, notes_path: Path) {
  claim before io.save_or_print(_, _) { io.is_same_file(path, notes_path) returned false }

  is_notes = io.is_same_file(path, notes_path) catch e { fail Failure.write_failed("{e}") }
  if is_notes {
    fail Failure.bad_input("the chart would overwrite the notes")
  }

  io.save_or_print(path, add => add(svg)) catch e { fail Failure.write_failed("{e}") }
}

fn job_for(camera: Camera, options: Options) -> Job {
  claim if succeeds { is_as_asked(camera, result, options) }

  parts = options.parts.map(name => find_part(camera, name))
  taken = options.taken.map(name => find_part(camera, name))
  var to_take = copy taken
  if options.remove { to_take.extend(parts) }
  job = Job(camera, parts, to_take)
  prove every at, name in options.parts {
    camera.find(name) == parts[at] and any target in job.targets { target.item == parts[at] }
  }

  prove every at, name in options.taken {
    camera.find(name) == taken[at] and any target in job.targets { target.item == taken[at] }
  }

  job
}

fn find_part(camera: Camera, name: Str) -> Id {
  claim if succeeds { camera.find(name) == result and result < camera.items.size }

  if camera.find(name) is some(id) { return id }

  key = name_key(name)
  similar = camera.items.filter(item => name_key(item.name).contains(key))
  names = similar.map(item => "\"{item.name}\"").join(" or ")
  hint = if similar.is_empty() { "" } else { ". Did you mean {names}?" }
  fail Failure.cannot_plan("the notes have no \"{name}\"{hint}")
}

fn print(text: Str) {
  io.with_stdout(add => add(text)) catch e { fail Failure.write_failed("{e}") }
}

fn report_error(exit_code: u8, message: Str) -> u8 {
  io.report(exit_code, "teardown: {system.unquoted_line(message)}")
}

fn main() -> u8 {
  options = cli.read<Options>("teardown") catch e { return cli.report(e) }
  run(options) catch failure {
    return match failure {
      :cannot_plan(message) => report_error(1, message)
      :bad_input(message) => report_error(2, message)
      :write_failed(message) => report_error(3, message)
    }
  }

  0
}
