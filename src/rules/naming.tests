// How the parts of a job are named.
import server/scenarios { run_command }
import ../main { box_camera, expect_checklist, plate_and_key, refusal, with_notes }

const rangefinder = """
  camera Test rangefinder
  screws top screws; count 2; side back; holds top cover
  part top cover; side top; covers rangefinder, meter; note Mind the flash wire.
  part rangefinder; side top; note Never touch the silvering.
  part meter; side top
  """

test "parts behind one cover share a checklist, and one that's named twice counts once"
    with scenarios {
  expect_checklist(
    rangefinder,
    "meter rangefinder METER",
    """
      Test rangefinder
      Reaching the rangefinder and the meter
      2 steps, 2 screws, 1 turn (no order of these steps has fewer)

      TAKE APART
      Set down the body so that its back faces up.
         1. 2 × top screws -> tray 1
            Holding: top cover.
      Turn the body so that its top faces up.
            Loose, and may fall: top cover.
         2. top cover
            Mind the flash wire.
          * Reached: rangefinder
            Never touch the silvering.
          * Reached: meter

      PUT BACK
      Set down the body so that its top faces up.
         2. top cover
            Check first, as this hides: rangefinder, meter.
            Mind the flash wire.
      Turn the body so that its back faces up.
            Loose, and may fall: top cover.
         1. 2 × top screws <- tray 1

      """,
  )
}

test "how the parts are named changes nothing" with scenarios {
  with_notes(box_camera, () => {
    for output in ["", "-o -"] {
      expect run_command("notes --take lid {output}") == run_command("notes lid LID -r {output}")
      expect run_command("notes lid --take pins -r {output}")
        == run_command("notes pins lid -r {output}")
      expect run_command("notes shutter lid --take pins {output}")
        == run_command("notes --take pins lid pins shutter lid {output}")
    }

    expect run_command("notes --take lid -o out.svg").stdout.starts_with("Removing the lid\n")
    expect run_command("notes shutter shutter") == run_command("notes shutter")
  })
}

test "one unknown name refuses the whole job" with scenarios {
  with_notes(rangefinder, () => {
    expect run_command("notes meter --take rangefinder --take prism -o out.svg")
      == refusal(1, "the notes have no \"prism\"")
    expect scenarios.read_file("out.svg") is none
  })
}

test "an unknown name is answered with each name that has it inside" with scenarios {
  with_notes(plate_and_key, () => {
    expect run_command("notes plate")
      == refusal(1, `the notes have no "plate". Did you mean "front plate" or "plate screws"?`)
  })
}
