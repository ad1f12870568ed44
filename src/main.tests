// Runs the real main on a simulated machine, to test the command line and what it prints and saves.
// The tests in rules/ run it by the same helpers, with a file for each of the repairer's rules.
import server/scenarios { CommandResult, run_command, start_command }
import ./helpers { in_full }

pub const box_camera = """
  part lid
    side top
    covers shutter
  screws pins
    count 2
    side back
    holds lid
  part shutter
    side top
  """

pub const plate_and_key = """
  camera Box camera
  part front plate; side front; covers shutter blades
  screws plate screws; count 4; holds front plate
  part shutter blades; side front
  part wind key; side right
  """

pub fn with_notes(text: Str, scene: fn()) {
  scenarios.run(main, autostart: false, files: [("notes", in_full(text))], scene)
}

pub fn expect_checklist(text: Str, arguments: Str, stdout: Str) {
  with_notes(text, () => {
    expect run_command("notes {arguments}") == CommandResult { stdout }
  })
}

pub fn refusal(exit_code: u8, message: Str) -> CommandResult {
  CommandResult { exit_code, stderr: "teardown: {message}\n" }
}

test "the parts are listed" with scenarios {
  with_notes(box_camera, () => {
    expect run_command("notes") == CommandResult { stdout: "lid\npins\nshutter\n" }
    expect run_command("--help").stdout.contains("usage")
  })
}

test "the list of parts has each entry, and not the camera's name" with scenarios {
  with_notes(plate_and_key, () => {
    expect run_command("notes")
      == CommandResult { stdout: "front plate\nplate screws\nshutter blades\nwind key\n" }
  })
}

test "a job's checklist is printed" with scenarios {
  with_notes(box_camera, () => {
    expect run_command("notes Shutter").stdout.starts_with("Reaching the shutter\n2 steps, ")
    expect run_command("notes shutter -r").stdout.starts_with("Removing the shutter\n3 steps, ")
  })
}

test "the chart is saved beside the checklist, or printed in its place" with scenarios {
  with_notes(box_camera, () => {
    expect run_command("notes shutter --chart out.svg") == run_command("notes shutter")
    printed = run_command("notes shutter --chart -").stdout
    expect printed.starts_with("<svg ") and scenarios.read_file("out.svg") == printed
    expect run_command("notes shutter --chart nowhere/out.svg").exit_code == 3
    expect run_command("notes --chart out.svg").exit_code == 2
  })
}

test "the chart is never saved over the notes" with scenarios {
  with_notes(box_camera, () => {
    expect run_command("notes shutter -o ./notes")
      == refusal(2, "the chart would overwrite the notes")
    expect scenarios.read_file("notes") == box_camera
  })
}

test "--chart doesn't save over the notes by another spelling of their path" with scenarios {
  with_notes(plate_and_key, () => {
    before = scenarios.read_file("notes")
    expect run_command("notes 'shutter blades' --chart ./notes")
      == refusal(2, "the chart would overwrite the notes")
    expect scenarios.read_file("notes") == before
  })
}

test "whatever fails, the chart is the old one or the new one" with scenarios {
  with_notes(box_camera, () => {
    scenarios.write_file("out.svg", "an earlier chart")
    scenarios.check_all_or_nothing("notes shutter -o out.svg")
  })
}

test "a reader that goes away ends the tool with 141" with scenarios {
  with_notes(box_camera, () => {
    process = start_command("notes")
    process.close_output()
    expect process.wait_for_exit(1m) == 141
  })
}
