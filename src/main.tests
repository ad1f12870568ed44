// These tests run the real main on a simulated machine.
import server/scenarios { CommandResult, run_command, start_command }

const box_camera = """
  part lid
    side top
    covers shutter
  screws pins
    count 2
    side back
    holds lid
  part shutter
    side top
  """

fn with_tool(scene: fn()) {
  scenarios.run(main, autostart: false, files: [("notes", box_camera)], scene)
}

fn refusal(exit_code: u8, message: Str) -> CommandResult {
  CommandResult { exit_code, stderr: "teardown: {message}\n" }
}

test "the parts are listed" with scenarios {
  with_tool(() => {
    expect run_command("notes") == CommandResult { stdout: "lid\npins\nshutter\n" }
    expect run_command("--help").stdout.contains("usage")
  })
}

test "notes that are missing or wrong are refused" with scenarios {
  with_tool(() => {
    expect run_command("x") == refusal(2, "\"x\": no such file or folder")
    scenarios.write_file("bad", "part lid\n")
    expect run_command("bad") == refusal(1, "line 1: \"lid\" needs a side")
  })
}

test "a reader that goes away ends the tool with 141" with scenarios {
  with_tool(() => {
    process = start_command("notes")
    process.close_output()
    expect process.wait_for_exit(1m) == 141
  })
}
