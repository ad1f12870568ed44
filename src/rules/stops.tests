// Each named part has one stop, at a moment when she can get at it.
import server/scenarios
import ../main { expect_checklist, plate_and_key }

test "a part in plain view has a stop, and nothing to put back" with scenarios {
  expect_checklist(
    plate_and_key,
    "'wind key'",
    """
      Box camera
      Reaching the wind key
      0 steps, 0 screws, 0 turns (no order of these steps has fewer)

      TAKE APART
      Set down the body so that its right faces up.
          * Reached: wind key

      """,
  )
}

test "a part is reached before it comes off for one that's taken" with scenarios {
  text = """
    part base plate; side bottom; covers cocking rack
    part cocking rack; side bottom; covers spring clip; note Mark the meshing tooth.
    small spring clip; side bottom; holds wind gear
    part wind gear; side bottom
    """
  expect_checklist(
    text,
    "--take 'wind gear' 'cocking rack' 'wind gear'",
    """
      Reaching the cocking rack; removing the wind gear
      4 steps, 0 screws, 0 turns (no order of these steps has fewer)

      TAKE APART
      Set down the body so that its bottom faces up.
         1. base plate
          * Reached: cocking rack
            Mark the meshing tooth.
         2. cocking rack
            Mark the meshing tooth.
         3. spring clip -> tray 1
            Holding: wind gear.
         4. wind gear
          * Removed: wind gear

      PUT BACK
      Set down the body so that its bottom faces up.
         4. wind gear
         3. spring clip <- tray 1
         2. cocking rack
            Mark the meshing tooth.
         1. base plate
            Check first, as this hides: cocking rack.

      """,
  )
}

test "stops are ordered with the steps for the fewest turns" with scenarios {
  text = """
    part timer gear; side front
    part battery lead; side bottom
    part strap lug; side left
    screws base screws; count 3; holds base plate
    part base plate; side bottom; covers battery lead, leatherette
    part leatherette; side left; covers timer gear, strap lug
    """
  expect_checklist(
    text,
    "'strap lug' 'battery lead' 'timer gear'",
    """
      Reaching the timer gear, the battery lead and the strap lug
      3 steps, 3 screws, 2 turns (no order of these steps has fewer)

      TAKE APART
      Set down the body so that its bottom faces up.
         1. 3 × base screws -> tray 1
            Holding: base plate.
         2. base plate
          * Reached: battery lead
      Turn the body so that its left faces up.
         3. leatherette
          * Reached: strap lug
      Turn the body so that its front faces up.
          * Reached: timer gear

      PUT BACK
      Set down the body so that its left faces up.
         3. leatherette
            Check first, as this hides: timer gear, strap lug.
      Turn the body so that its bottom faces up.
         2. base plate
            Check first, as this hides: battery lead.
         1. 3 × base screws <- tray 1

      """,
  )
}
