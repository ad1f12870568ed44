// Which assemblies are opened or lifted out, and in what order.
import server/scenarios
import ../main { expect_checklist }

test "an assembly with a named part in it is opened, and not lifted out" with scenarios {
  text = """
    assembly lens board; side front; opens in place
    screws board screws; count 4; holds lens board
    part light shield; in lens board; side front; covers flash contact, gear
    part flash contact; in lens board; side front
    part gear; side front
    """
  expect_checklist(
    text,
    "gear 'flash contact'",
    """
      Reaching the flash contact and the gear
      1 step, 0 screws, 0 turns (no order of these steps has fewer)

      TAKE APART
      Set down the body so that its front faces up.
         1. light shield
          * Reached: flash contact
          * Reached: gear

      PUT BACK
      Set down the body so that its front faces up.
         1. light shield
            Check first, as this hides: flash contact, gear.

      """,
  )
}

test "the body comes first, and then the assembly that was lifted out last" with scenarios {
  text = """
    assembly shutter; side front; covers governor
    part speed ring; in shutter; side front; covers blades
    part blades; in shutter; side back
    assembly governor; side front; covers cam
    part pallet; in governor; side left
    part cam; side top
    """
  expect_checklist(
    text,
    "blades pallet cam",
    """
      Reaching the blades, the pallet and the cam
      3 steps, 0 screws, 2 turns (no order of these steps has fewer)

      TAKE APART
      Set down the body so that its front faces up.
         1. shutter
            Lift out, to open on the bench.
         2. governor
            Lift out, to open on the bench.
      Turn the body so that its top faces up.
          * Reached: cam
      Set down the governor so that its left faces up.
          * Reached: pallet
      Set down the shutter so that its front faces up.
         3. speed ring
      Turn the shutter so that its back faces up.
          * Reached: blades

      PUT BACK
      Set down the shutter so that its front faces up.
         3. speed ring
            Check first, as this hides: blades.
      Set down the body so that its front faces up.
         2. governor
            Check first, as this hides: pallet, cam.
         1. shutter

      """,
  )
}

test "an assembly that opens in place is finished before it's lifted out" with scenarios {
  text = """
    assembly mirror box; side front; opens in place; covers curtain
    part mirror; in mirror box; side front
    part focusing screen; in mirror box; side top
    part curtain; side front
    """
  expect_checklist(
    text,
    "curtain 'focusing screen' --remove",
    """
      Removing the focusing screen and the curtain
      3 steps, 0 screws, 1 turn (no order of these steps has fewer)

      TAKE APART
      Set down the body so that its top faces up.
         1. focusing screen
          * Removed: focusing screen
      Turn the body so that its front faces up.
         2. mirror box
            Lift out what's left of it.
         3. curtain
          * Removed: curtain

      PUT BACK
      Set down the body so that its front faces up.
         3. curtain
         2. mirror box
            Check first, as this hides: curtain.
      Turn the body so that its top faces up.
         1. focusing screen

      """,
  )
}
