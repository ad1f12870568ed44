// Which notes are accepted, and how a mistake in them is reported.
import server/scenarios { run_command }
import ../main { box_camera, expect_checklist, refusal, with_notes }

test "notes that are missing or wrong are refused" with scenarios {
  with_notes(box_camera, () => {
    expect run_command("x") == refusal(2, "\"x\": no such file or folder")
    scenarios.write_file("bad", "part lid\n")
    expect run_command("bad") == refusal(1, "line 1: \"lid\" needs a side")
  })
}

test "notes may have capitals, comments and CR LF, and a note may take two lines" with scenarios {
  lines = """
    # Sides come from the assembly.
    ASSEMBLY Shutter
      Side Front
      opens in place
      note Release it first.
      note Set it to B.
    small Shims
      count 3
      in shutter
      covers BLADES
    part Blades
      in SHUTTER
    """
  expect_checklist(
    "{lines}\n".replace("\n", "\r\n"),
    "blades",
    """
      Reaching the Blades
      1 step, 0 screws, 0 turns (no order of these steps has fewer)

      TAKE APART
      Set down the body so that its front faces up.
      Before opening the Shutter: Release it first. Set it to B.
         1. 3 × Shims -> tray 1
          * Reached: Blades

      PUT BACK
      Set down the body so that its front faces up.
         1. 3 × Shims <- tray 1

      """,
  )
}

test "a wrong \"loosens\" line is refused by its number" with scenarios {
  (text, arguments, message) = each(
    (
      "part lever; side top; small circlip; side top; holds lever; loosens in place",
      "lever --remove",
      "only screws can be loosened",
    ),
    (
      "part rewind knob; side top; screw set screw; side left; holds rewind knob; loosens a little",
      "'rewind knob'",
      "expected \"loosens in place\"",
    ),
  )
  with_notes(text, () => {
    expect run_command("notes {arguments}") == refusal(1, "line 6: {message}")
  })
}

const run_on_advice =
  "this looks like more of the note above. Start it with \"note\", or leave a blank line above it"

test "a note that runs on doesn't become a part" with scenarios {
  text = """
    assembly head
      side top
      opens in place
    part prism
      in head
    part cover
      in head
      note Lift gently, there is a
      small spring under it.
      side top
      covers prism
    """
  with_notes(text, () => {
    expect run_command("notes prism") == refusal(1, "line 9: {run_on_advice}")
  })
}

test "a note that runs on doesn't become the title" with scenarios {
  text = """
    part cover
      side top
      covers prism
      note Wind on first, or the
           camera will jam.
    part prism
      side top
    """
  with_notes(text, () => {
    expect run_command("notes prism") == refusal(1, "line 5: {run_on_advice}")
  })
}

test "entries may be indented under their assembly" with scenarios {
  text = """
    assembly lens
      side front
      note Cap both ends.

      part ring
        in lens
        side front
        note Left-hand thread.
        covers shim
      small shim
        in lens
        side front
        covers iris
        note Keep it flat.
      part iris
        in lens
        side front
    """
  expect_checklist(
    text,
    "iris",
    """
      Reaching the iris
      3 steps, 0 screws, 0 turns (no order of these steps has fewer)

      TAKE APART
      Set down the body so that its front faces up.
         1. lens
            Lift out, to open on the bench.
            Cap both ends.
      Set down the lens so that its front faces up.
         2. ring
            Left-hand thread.
         3. shim -> tray 1
            Keep it flat.
          * Reached: iris

      PUT BACK
      Set down the lens so that its front faces up.
         3. shim <- tray 1
            Keep it flat.
         2. ring
            Left-hand thread.
      Set down the body so that its front faces up.
         1. lens
            Cap both ends.

      """,
  )
}
