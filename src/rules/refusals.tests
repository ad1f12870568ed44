// A job that can't be done is refused with the reason, and no steps.
import server/scenarios { run_command }
import ../main { box_camera, refusal, with_notes }

test "a job that can't be done prints no steps" with scenarios {
  with_notes(box_camera, () => {
    expect run_command("notes meter") == refusal(1, "the notes have no \"meter\"")
    expect run_command("notes shut")
      == refusal(1, "the notes have no \"shut\". Did you mean \"shutter\"?")
    expect run_command("notes --remove").exit_code == 2

    scenarios.write_file("loop", "{box_camera}\ncovers lid")
    expect run_command("loop shutter") == refusal(
      1,
      "these are in each other's way: \"shutter\" covers \"lid\"; \"lid\" covers \"shutter\"",
    )
  })
}

test "one blocked part refuses the whole job" with scenarios {
  text = """
    part door; side back
    part latch; side left; covers hinge, spool
    part hinge; side left; covers latch
    part spool; side back
    """
  with_notes(text, () => {
    expect run_command("notes door spool -o out.svg") == refusal(
      1,
      "these are in each other's way: \"hinge\" covers \"latch\"; \"latch\" covers \"hinge\"",
    )
    expect scenarios.read_file("out.svg") is none
  })
}

test "a refusal says what's in an assembly, where that joins up the loop" with scenarios {
  text = """
    assembly lens; side front; covers baffle
    part element; in lens
    part baffle; side back; covers element
    """
  reasons = `"element" is in "lens"; "baffle" covers "element"; "lens" covers "baffle"`
  with_notes(text, () => {
    expect run_command("notes lens --remove")
      == refusal(1, "these are in each other's way: {reasons}")
  })
}

test "a refusal says which assembly isn't marked to open in place" with scenarios {
  text = """
    assembly lens; side front
    screw mount screw; holds lens
    part cap; in lens; covers mount screw
    part glass; in lens
    """
  reasons = `"mount screw" holds "lens"; "cap" covers "mount screw"; `
    + `"cap" is in "lens", which isn't marked "opens in place"`
  with_notes(text, () => {
    expect run_command("notes glass") == refusal(1, "these are in each other's way: {reasons}")
  })
}
