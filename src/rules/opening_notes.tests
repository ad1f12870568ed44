// She sees an assembly's note before she does anything inside it.
import server/scenarios { run_command }
import ../main { expect_checklist, with_notes }

const flash = """
  assembly flash; side top; opens in place; note Discharge the capacitor first.
  part board; in flash; side top; covers tube
  part tube; in flash; side top
  """

test "the note on an assembly that opens in place comes before the work in it" with scenarios {
  expect_checklist(
    flash,
    "tube",
    """
      Reaching the tube
      1 step, 0 screws, 0 turns (no order of these steps has fewer)

      TAKE APART
      Set down the body so that its top faces up.
      Before opening the flash: Discharge the capacitor first.
         1. board
          * Reached: tube

      PUT BACK
      Set down the body so that its top faces up.
         1. board

      """,
  )
}

test "the chart has the note on an assembly that opens in place" with scenarios {
  with_notes(flash, () => {
    expect run_command("notes tube -o -").stdout.count(">Discharge the capacitor first.<") == 1
  })
}

test "an outer assembly's note comes first, and one that stays shut has it only at its step"
    with scenarios {
  text = """
    assembly door; side back; opens in place; covers head; note Mind the foam.
    part latch; in door; side back
    assembly head; side left; opens in place; note Take the battery out.
    assembly flash; in head; side top; opens in place; note Discharge the capacitor first.
    part tube; in flash; side top
    """
  expect_checklist(
    text,
    "tube --take head",
    """
      Reaching the tube; removing the head
      2 steps, 0 screws, 2 turns (no order of these steps has fewer)

      TAKE APART
      Set down the body so that its back faces up.
         1. door
            Lift out whole: latch.
            Mind the foam.
      Turn the body so that its top faces up.
      Before opening the head: Take the battery out.
      Before opening the flash: Discharge the capacitor first.
          * Reached: tube
      Turn the body so that its left faces up.
         2. head
            Lift out what's left of it.
            Take the battery out.
          * Removed: head

      PUT BACK
      Set down the body so that its left faces up.
         2. head
            Take the battery out.
      Turn the body so that its back faces up.
         1. door
            Check first, as this hides: head, tube.
            Mind the foam.

      """,
  )
}
