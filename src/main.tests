// These tests run the real main on a simulated machine.
import server/scenarios { CommandResult, run_command, start_command }
import ./helpers { job_of_one }
import ./needs { Deadlock }

const box_camera = """
  part lid
    side top
    covers shutter
  screws pins
    count 2
    side back
    holds lid
  part shutter
    side top
  """

fn with_tool(scene: fn()) {
  scenarios.run(main, autostart: false, files: [("notes", box_camera)], scene)
}

fn refusal(exit_code: u8, message: Str) -> CommandResult {
  CommandResult { exit_code, stderr: "teardown: {message}\n" }
}

test "the parts are listed" with scenarios {
  with_tool(() => {
    expect run_command("notes") == CommandResult { stdout: "lid\npins\nshutter\n" }
    expect run_command("--help").stdout.contains("usage")
  })
}

test "notes that are missing or wrong are refused" with scenarios {
  with_tool(() => {
    expect run_command("x") == refusal(2, "\"x\": no such file or folder")
    scenarios.write_file("bad", "part lid\n")
    expect run_command("bad") == refusal(1, "line 1: \"lid\" needs a side")
  })
}

test "a job's checklist is printed" with scenarios {
  with_tool(() => {
    expect run_command("notes Shutter").stdout.starts_with("Reaching the shutter\n2 steps, ")
    expect run_command("notes shutter -r").stdout.starts_with("Removing the shutter\n3 steps, ")
  })
}

test "a job that can't be done prints no steps" with scenarios {
  with_tool(() => {
    expect run_command("notes meter") == refusal(1, "the notes have no \"meter\"")
    expect run_command("notes shut")
      == refusal(1, "the notes have no \"shut\". Did you mean \"shutter\"?")
    expect run_command("notes --remove").exit_code == 2

    scenarios.write_file("loop", "{box_camera}\ncovers lid")
    expect run_command("loop shutter") == refusal(
      1,
      "these are in each other's way: \"shutter\" covers \"lid\"; \"lid\" covers \"shutter\"",
    )
  })
}

test "the chart is saved beside the checklist, or printed in its place" with scenarios {
  with_tool(() => {
    expect run_command("notes shutter --chart out.svg") == run_command("notes shutter")
    printed = run_command("notes shutter --chart -").stdout
    expect printed.starts_with("<svg ") and scenarios.read_file("out.svg") == printed
    expect run_command("notes shutter --chart nowhere/out.svg").exit_code == 3
    expect run_command("notes --chart out.svg").exit_code == 2
  })
}

test "the chart is never saved over the notes" with scenarios {
  with_tool(() => {
    expect run_command("notes shutter -o ./notes")
      == refusal(2, "the chart would overwrite the notes")
    expect scenarios.read_file("notes") == box_camera
  })
}

test "whatever fails, the chart is the old one or the new one" with scenarios {
  with_tool(() => {
    scenarios.write_file("out.svg", "an earlier chart")
    scenarios.check_all_or_nothing("notes shutter -o out.svg")
  })
}

test "a reader that goes away ends the tool with 141" with scenarios {
  with_tool(() => {
    process = start_command("notes")
    process.close_output()
    expect process.wait_for_exit(1m) == 141
  })
}

const kestrel: [u8] = embed "../examples/kestrel.txt"

test "damaged notes are refused or planned, and never cause a panic" (
  position: u16,
  new_byte: u8?,
  target: u8,
  removes_target: Bool,
) {
  var input = copy kestrel
  index = Int(position) % input.size
  if new_byte is some(byte) { input[index] = byte } else { input.truncate(index) }

  damaged = notes.parse(input.utf8_lossy()) catch Mistake(_) { return }
  if damaged.items.is_empty() { return }
  job = job_of_one(Int(target) % damaged.items.size, removes_target)
  teardown = plan.make(damaged, job) catch Deadlock(_) { return }
  expect checklist.write(teardown).contains("TAKE APART")
  expect chart.draw(teardown).ends_with("</svg>\n")
}
