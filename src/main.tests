// These tests run the real main on a simulated machine.
import server/scenarios { CommandResult, run_command, start_command }
import ./helpers { in_full, reach }
import ./needs { Deadlock }
import ./sheet { Sheet }

pub const box_camera = """
  part lid
    side top
    covers shutter
  screws pins
    count 2
    side back
    holds lid
  part shutter
    side top
  """

pub fn with_notes(text: Str, scene: fn()) {
  scenarios.run(main, autostart: false, files: [("notes", in_full(text))], scene)
}

pub fn refusal(exit_code: u8, message: Str) -> CommandResult {
  CommandResult { exit_code, stderr: "teardown: {message}\n" }
}

test "the parts are listed" with scenarios {
  with_notes(box_camera, () => {
    expect run_command("notes") == CommandResult { stdout: "lid\npins\nshutter\n" }
    expect run_command("--help").stdout.contains("usage")
  })
}

test "notes that are missing or wrong are refused" with scenarios {
  with_notes(box_camera, () => {
    expect run_command("x") == refusal(2, "\"x\": no such file or folder")
    scenarios.write_file("bad", "part lid\n")
    expect run_command("bad") == refusal(1, "line 1: \"lid\" needs a side")
  })
}

test "a job's checklist is printed" with scenarios {
  with_notes(box_camera, () => {
    expect run_command("notes Shutter").stdout.starts_with("Reaching the shutter\n2 steps, ")
    expect run_command("notes shutter -r").stdout.starts_with("Removing the shutter\n3 steps, ")
  })
}

test "a job that can't be done prints no steps" with scenarios {
  with_notes(box_camera, () => {
    expect run_command("notes meter") == refusal(1, "the notes have no \"meter\"")
    expect run_command("notes shut")
      == refusal(1, "the notes have no \"shut\". Did you mean \"shutter\"?")
    expect run_command("notes --remove").exit_code == 2

    scenarios.write_file("loop", "{box_camera}\ncovers lid")
    expect run_command("loop shutter") == refusal(
      1,
      "these are in each other's way: \"shutter\" covers \"lid\"; \"lid\" covers \"shutter\"",
    )
  })
}

test "the chart is saved beside the checklist, or printed in its place" with scenarios {
  with_notes(box_camera, () => {
    expect run_command("notes shutter --chart out.svg") == run_command("notes shutter")
    printed = run_command("notes shutter --chart -").stdout
    expect printed.starts_with("<svg ") and scenarios.read_file("out.svg") == printed
    expect run_command("notes shutter --chart nowhere/out.svg").exit_code == 3
    expect run_command("notes --chart out.svg").exit_code == 2
  })
}

test "the chart is never saved over the notes" with scenarios {
  with_notes(box_camera, () => {
    expect run_command("notes shutter -o ./notes")
      == refusal(2, "the chart would overwrite the notes")
    expect scenarios.read_file("notes") == box_camera
  })
}

test "whatever fails, the chart is the old one or the new one" with scenarios {
  with_notes(box_camera, () => {
    scenarios.write_file("out.svg", "an earlier chart")
    scenarios.check_all_or_nothing("notes shutter -o out.svg")
  })
}

test "a reader that goes away ends the tool with 141" with scenarios {
  with_notes(box_camera, () => {
    process = start_command("notes")
    process.close_output()
    expect process.wait_for_exit(1m) == 141
  })
}

pub fn expect_checklist(text: Str, arguments: Str, stdout: Str) {
  with_notes(text, () => {
    expect run_command("notes {arguments}") == CommandResult { stdout }
  })
}

test "one blocked part refuses the whole job" with scenarios {
  text = """
    part door; side back
    part latch; side left; covers hinge, spool
    part hinge; side left; covers latch
    part spool; side back
    """
  with_notes(text, () => {
    expect run_command("notes door spool -o out.svg") == refusal(
      1,
      "these are in each other's way: \"hinge\" covers \"latch\"; \"latch\" covers \"hinge\"",
    )
    expect scenarios.read_file("out.svg") is none
  })
}

test "a wrong \"loosens\" line is refused by its number" with scenarios {
  (text, arguments, message) = each(
    (
      "part lever; side top; small circlip; side top; holds lever; loosens in place",
      "lever --remove",
      "only screws can be loosened",
    ),
    (
      "part rewind knob; side top; screw set screw; side left; holds rewind knob; loosens a little",
      "'rewind knob'",
      "expected \"loosens in place\"",
    ),
  )
  with_notes(text, () => {
    expect run_command("notes {arguments}") == refusal(1, "line 6: {message}")
  })
}

const flash = """
  assembly flash; side top; opens in place; note Discharge the capacitor first.
  part board; in flash; side top; covers tube
  part tube; in flash; side top
  """

test "the note on an assembly that opens in place comes before the work in it" with scenarios {
  expect_checklist(
    flash,
    "tube",
    """
      Reaching the tube
      1 step, 0 screws, 0 turns (no order of these steps has fewer)

      TAKE APART
      Set down the body so that its top faces up.
      Before opening the flash: Discharge the capacitor first.
         1. board
          * Reached: tube

      PUT BACK
      Set down the body so that its top faces up.
         1. board

      """,
  )
}

test "the chart has the note on an assembly that opens in place" with scenarios {
  with_notes(flash, () => {
    expect run_command("notes tube -o -").stdout.count(">Discharge the capacitor first.<") == 1
  })
}

test "an outer assembly's note comes first, and one that stays shut has it only at its step"
    with scenarios {
  text = """
    assembly door; side back; opens in place; covers head; note Mind the foam.
    part latch; in door; side back
    assembly head; side left; opens in place; note Take the battery out.
    assembly flash; in head; side top; opens in place; note Discharge the capacitor first.
    part tube; in flash; side top
    """
  expect_checklist(
    text,
    "tube --take head",
    """
      Reaching the tube; removing the head
      2 steps, 0 screws, 2 turns (no order of these steps has fewer)

      TAKE APART
      Set down the body so that its back faces up.
         1. door
            Lift out whole: latch.
            Mind the foam.
      Turn the body so that its top faces up.
      Before opening the head: Take the battery out.
      Before opening the flash: Discharge the capacitor first.
          * Reached: tube
      Turn the body so that its left faces up.
         2. head
            Lift out what's left of it.
            Take the battery out.
          * Removed: head

      PUT BACK
      Set down the body so that its left faces up.
         2. head
            Take the battery out.
      Turn the body so that its back faces up.
         1. door
            Check first, as this hides: head, tube.
            Mind the foam.

      """,
  )
}

const run_on_advice =
  "this looks like more of the note above. Start it with \"note\", or leave a blank line above it"

test "a note that runs on doesn't become a part" with scenarios {
  text = """
    assembly head
      side top
      opens in place
    part prism
      in head
    part cover
      in head
      note Lift gently, there is a
      small spring under it.
      side top
      covers prism
    """
  with_notes(text, () => {
    expect run_command("notes prism") == refusal(1, "line 9: {run_on_advice}")
  })
}

test "a note that runs on doesn't become the title" with scenarios {
  text = """
    part cover
      side top
      covers prism
      note Wind on first, or the
           camera will jam.
    part prism
      side top
    """
  with_notes(text, () => {
    expect run_command("notes prism") == refusal(1, "line 5: {run_on_advice}")
  })
}

test "entries may be indented under their assembly" with scenarios {
  text = """
    assembly lens
      side front
      note Cap both ends.

      part ring
        in lens
        side front
        note Left-hand thread.
        covers shim
      small shim
        in lens
        side front
        covers iris
        note Keep it flat.
      part iris
        in lens
        side front
    """
  expect_checklist(
    text,
    "iris",
    """
      Reaching the iris
      3 steps, 0 screws, 0 turns (no order of these steps has fewer)

      TAKE APART
      Set down the body so that its front faces up.
         1. lens
            Lift out, to open on the bench.
            Cap both ends.
      Set down the lens so that its front faces up.
         2. ring
            Left-hand thread.
         3. shim -> tray 1
            Keep it flat.
          * Reached: iris

      PUT BACK
      Set down the lens so that its front faces up.
         3. shim <- tray 1
            Keep it flat.
         2. ring
            Left-hand thread.
      Set down the body so that its front faces up.
         1. lens
            Cap both ends.

      """,
  )
}

test "a refusal says what's in an assembly, where that joins up the loop" with scenarios {
  text = """
    assembly lens; side front; covers baffle
    part element; in lens
    part baffle; side back; covers element
    """
  reasons = `"element" is in "lens"; "baffle" covers "element"; "lens" covers "baffle"`
  with_notes(text, () => {
    expect run_command("notes lens --remove")
      == refusal(1, "these are in each other's way: {reasons}")
  })
}

pub const plate_and_key = """
  camera Box camera
  part front plate; side front; covers shutter blades
  screws plate screws; count 4; holds front plate
  part shutter blades; side front
  part wind key; side right
  """

test "the list of parts has each entry, and not the camera's name" with scenarios {
  with_notes(plate_and_key, () => {
    expect run_command("notes")
      == CommandResult { stdout: "front plate\nplate screws\nshutter blades\nwind key\n" }
  })
}

test "notes may have capitals, comments and CR LF, and a note may take two lines" with scenarios {
  lines = """
    # Sides come from the assembly.
    ASSEMBLY Shutter
      Side Front
      opens in place
      note Release it first.
      note Set it to B.
    small Shims
      count 3
      in shutter
      covers BLADES
    part Blades
      in SHUTTER
    """
  expect_checklist(
    "{lines}\n".replace("\n", "\r\n"),
    "blades",
    """
      Reaching the Blades
      1 step, 0 screws, 0 turns (no order of these steps has fewer)

      TAKE APART
      Set down the body so that its front faces up.
      Before opening the Shutter: Release it first. Set it to B.
         1. 3 × Shims -> tray 1
          * Reached: Blades

      PUT BACK
      Set down the body so that its front faces up.
         1. 3 × Shims <- tray 1

      """,
  )
}

test "a refusal says which assembly isn't marked to open in place" with scenarios {
  text = """
    assembly lens; side front
    screw mount screw; holds lens
    part cap; in lens; covers mount screw
    part glass; in lens
    """
  reasons = `"mount screw" holds "lens"; "cap" covers "mount screw"; `
    + `"cap" is in "lens", which isn't marked "opens in place"`
  with_notes(text, () => {
    expect run_command("notes glass") == refusal(1, "these are in each other's way: {reasons}")
  })
}

test "--chart doesn't save over the notes by another spelling of their path" with scenarios {
  with_notes(plate_and_key, () => {
    before = scenarios.read_file("notes")
    expect run_command("notes 'shutter blades' --chart ./notes")
      == refusal(2, "the chart would overwrite the notes")
    expect scenarios.read_file("notes") == before
  })
}

const kestrel: [u8] = embed "../examples/kestrel.txt"

test "damaged notes are refused or planned, and never cause a panic" (
  position: u16,
  new_byte: u8?,
  target: (u8, Bool),
  others: List<(u8, Bool)>,
) {
  var input = copy kestrel
  index = Int(position) % input.size
  if new_byte is some(byte) { input[index] = byte } else { input.truncate(index) }

  damaged = notes.parse(input.utf8_lossy()) catch Mistake(_) { return }
  if damaged.items.is_empty() { return }
  named =
    (others + [target]).map(((item, is_taken)) => (Id(Int(item) % damaged.items.size), is_taken))
  job = Job(damaged, named.map(each => each.0), named.filter(each => each.1).map(each => each.0))
  teardown = plan.make(damaged, job) catch Deadlock(_) { return }
  expect checklist.write(teardown).contains("TAKE APART")
  expect chart.draw(teardown).ends_with("</svg>\n")
}

test "the Kestrel's chart says which way up the wave washer goes back" {
  parsed = notes.parse(kestrel.utf8_lossy())
  drawn = Sheet(chart.draw(plan.make(parsed, reach(parsed, "shutter blades"))))
  expect drawn.reassembly().first_where(step => step.label == "wave washer")?.remarks
    == "Domed side up."
}
