// These tests run the real main on a simulated machine.
import server/scenarios { CommandResult, run_command, start_command }
import ./helpers { in_full, reach }
import ./needs { Deadlock }
import ./sheet { Sheet }

pub const box_camera = """
  part lid
    side top
    covers shutter
  screws pins
    count 2
    side back
    holds lid
  part shutter
    side top
  """

pub fn with_notes(text: Str, scene: fn()) {
  scenarios.run(main, autostart: false, files: [("notes", in_full(text))], scene)
}

pub fn refusal(exit_code: u8, message: Str) -> CommandResult {
  CommandResult { exit_code, stderr: "teardown: {message}\n" }
}

test "the parts are listed" with scenarios {
  with_notes(box_camera, () => {
    expect run_command("notes") == CommandResult { stdout: "lid\npins\nshutter\n" }
    expect run_command("--help").stdout.contains("usage")
  })
}

test "a job's checklist is printed" with scenarios {
  with_notes(box_camera, () => {
    expect run_command("notes Shutter").stdout.starts_with("Reaching the shutter\n2 steps, ")
    expect run_command("notes shutter -r").stdout.starts_with("Removing the shutter\n3 steps, ")
  })
}

test "a job that can't be done prints no steps" with scenarios {
  with_notes(box_camera, () => {
    expect run_command("notes meter") == refusal(1, "the notes have no \"meter\"")
    expect run_command("notes shut")
      == refusal(1, "the notes have no \"shut\". Did you mean \"shutter\"?")
    expect run_command("notes --remove").exit_code == 2

    scenarios.write_file("loop", "{box_camera}\ncovers lid")
    expect run_command("loop shutter") == refusal(
      1,
      "these are in each other's way: \"shutter\" covers \"lid\"; \"lid\" covers \"shutter\"",
    )
  })
}

test "the chart is saved beside the checklist, or printed in its place" with scenarios {
  with_notes(box_camera, () => {
    expect run_command("notes shutter --chart out.svg") == run_command("notes shutter")
    printed = run_command("notes shutter --chart -").stdout
    expect printed.starts_with("<svg ") and scenarios.read_file("out.svg") == printed
    expect run_command("notes shutter --chart nowhere/out.svg").exit_code == 3
    expect run_command("notes --chart out.svg").exit_code == 2
  })
}

test "the chart is never saved over the notes" with scenarios {
  with_notes(box_camera, () => {
    expect run_command("notes shutter -o ./notes")
      == refusal(2, "the chart would overwrite the notes")
    expect scenarios.read_file("notes") == box_camera
  })
}

test "whatever fails, the chart is the old one or the new one" with scenarios {
  with_notes(box_camera, () => {
    scenarios.write_file("out.svg", "an earlier chart")
    scenarios.check_all_or_nothing("notes shutter -o out.svg")
  })
}

test "a reader that goes away ends the tool with 141" with scenarios {
  with_notes(box_camera, () => {
    process = start_command("notes")
    process.close_output()
    expect process.wait_for_exit(1m) == 141
  })
}

pub fn expect_checklist(text: Str, arguments: Str, stdout: Str) {
  with_notes(text, () => {
    expect run_command("notes {arguments}") == CommandResult { stdout }
  })
}

test "one blocked part refuses the whole job" with scenarios {
  text = """
    part door; side back
    part latch; side left; covers hinge, spool
    part hinge; side left; covers latch
    part spool; side back
    """
  with_notes(text, () => {
    expect run_command("notes door spool -o out.svg") == refusal(
      1,
      "these are in each other's way: \"hinge\" covers \"latch\"; \"latch\" covers \"hinge\"",
    )
    expect scenarios.read_file("out.svg") is none
  })
}

test "a refusal says what's in an assembly, where that joins up the loop" with scenarios {
  text = """
    assembly lens; side front; covers baffle
    part element; in lens
    part baffle; side back; covers element
    """
  reasons = `"element" is in "lens"; "baffle" covers "element"; "lens" covers "baffle"`
  with_notes(text, () => {
    expect run_command("notes lens --remove")
      == refusal(1, "these are in each other's way: {reasons}")
  })
}

pub const plate_and_key = """
  camera Box camera
  part front plate; side front; covers shutter blades
  screws plate screws; count 4; holds front plate
  part shutter blades; side front
  part wind key; side right
  """

test "the list of parts has each entry, and not the camera's name" with scenarios {
  with_notes(plate_and_key, () => {
    expect run_command("notes")
      == CommandResult { stdout: "front plate\nplate screws\nshutter blades\nwind key\n" }
  })
}

test "a refusal says which assembly isn't marked to open in place" with scenarios {
  text = """
    assembly lens; side front
    screw mount screw; holds lens
    part cap; in lens; covers mount screw
    part glass; in lens
    """
  reasons = `"mount screw" holds "lens"; "cap" covers "mount screw"; `
    + `"cap" is in "lens", which isn't marked "opens in place"`
  with_notes(text, () => {
    expect run_command("notes glass") == refusal(1, "these are in each other's way: {reasons}")
  })
}

test "--chart doesn't save over the notes by another spelling of their path" with scenarios {
  with_notes(plate_and_key, () => {
    before = scenarios.read_file("notes")
    expect run_command("notes 'shutter blades' --chart ./notes")
      == refusal(2, "the chart would overwrite the notes")
    expect scenarios.read_file("notes") == before
  })
}

const kestrel: [u8] = embed "../examples/kestrel.txt"

test "damaged notes are refused or planned, and never cause a panic" (
  position: u16,
  new_byte: u8?,
  target: (u8, Bool),
  others: List<(u8, Bool)>,
) {
  var input = copy kestrel
  index = Int(position) % input.size
  if new_byte is some(byte) { input[index] = byte } else { input.truncate(index) }

  damaged = notes.parse(input.utf8_lossy()) catch Mistake(_) { return }
  if damaged.items.is_empty() { return }
  named =
    (others + [target]).map(((item, is_taken)) => (Id(Int(item) % damaged.items.size), is_taken))
  job = Job(damaged, named.map(each => each.0), named.filter(each => each.1).map(each => each.0))
  teardown = plan.make(damaged, job) catch Deadlock(_) { return }
  expect checklist.write(teardown).contains("TAKE APART")
  expect chart.draw(teardown).ends_with("</svg>\n")
}

test "the Kestrel's chart says which way up the wave washer goes back" {
  parsed = notes.parse(kestrel.utf8_lossy())
  drawn = Sheet(chart.draw(plan.make(parsed, reach(parsed, "shutter blades"))))
  expect drawn.reassembly().first_where(step => step.label == "wave washer")?.remarks
    == "Domed side up."
}
