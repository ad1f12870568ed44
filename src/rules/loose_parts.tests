// The warnings about parts that nothing holds any more.
import server/scenarios
import ../main { expect_checklist }

test "each turn warns of a part whose screws are out, there and back" with scenarios {
  text = """
    part plate; side top; covers latch
    part prism; side top
    screws clamp screws; count 2; holds plate, prism
    part latch; side bottom; covers prism
    """
  expect_checklist(
    text,
    "prism --remove",
    """
      Removing the prism
      4 steps, 2 screws, 2 turns (no order of these steps has fewer)

      TAKE APART
      Set down the body so that its top faces up.
         1. 2 × clamp screws -> tray 1
            Holding: plate, prism.
         2. plate
      Turn the body so that its bottom faces up.
            Loose, and may fall: prism.
         3. latch
      Turn the body so that its top faces up.
            Loose, and may fall: prism.
         4. prism
          * Removed: prism

      PUT BACK
      Set down the body so that its top faces up.
         4. prism
      Turn the body so that its bottom faces up.
            Loose, and may fall: prism.
         3. latch
      Turn the body so that its top faces up.
            Loose, and may fall: prism.
         2. plate
         1. 2 × clamp screws <- tray 1

      """,
  )
}

test "a loose part that has left in an assembly is on that, and not on the body" with scenarios {
  text = """
    part hood; side top
    part shoe; side top
    part meter; side top
    screw meter screw; holds meter
    screws top screws; count 3; holds meter, shoe, prism, hood
    assembly finder; side top; covers gear
    part prism; in finder; side top
    part screen; in finder; side bottom
    part gear; side front
    """
  expect_checklist(
    text,
    "gear screen",
    """
      Reaching the screen and the gear
      2 steps, 3 screws, 1 turn (no order of these steps has fewer)

      TAKE APART
      Set down the body so that its top faces up.
         1. 3 × top screws -> tray 1
            Holding: meter, shoe, prism, hood.
            Stays on, but will be loose: shoe, prism, hood.
         2. finder
            Lift out, to open on the bench.
      Turn the body so that its front faces up.
            Loose, and may fall: hood, shoe.
          * Reached: gear
      Set down the finder so that its bottom faces up.
            Loose, and may fall: prism.
          * Reached: screen

      PUT BACK
      Set down the body so that its top faces up.
            Loose, and may fall: hood, shoe.
         2. finder
            Check first, as this hides: screen, gear.
         1. 3 × top screws <- tray 1

      """,
  )
}

test "loosening shared screws warns of the part that stays on" with scenarios {
  text = """
    screws clamp screws; count 2; side right; holds focusing ring, scale ring; loosens in place
    small stop washer; side front; holds focusing ring
    part focusing ring; side front; covers helicoid
    part scale ring; side front
    part helicoid; side front
    """
  expect_checklist(
    text,
    "helicoid",
    """
      Reaching the helicoid
      3 steps, 0 screws, 1 turn (no order of these steps has fewer)

      TAKE APART
      Set down the body so that its right faces up.
         1. Loosen 2 × clamp screws
            Holding: focusing ring, scale ring.
            Stays on, but will be loose: scale ring.
      Turn the body so that its front faces up.
            Loose, and may fall: scale ring.
         2. stop washer -> tray 1
            Holding: focusing ring.
         3. focusing ring
          * Reached: helicoid

      PUT BACK
      Set down the body so that its front faces up.
            Loose, and may fall: scale ring.
         3. focusing ring
         2. stop washer <- tray 1
      Turn the body so that its right faces up.
            Loose, and may fall: scale ring.
         1. Tighten 2 × clamp screws

      """,
  )
}

test "a loosened screw whose clip is off may fall, there and back" with scenarios {
  text = """
    part dial; side top
    screw grub screw; side left; holds dial; loosens in place
    small clip; side left; holds grub screw
    """
  expect_checklist(
    text,
    "dial --remove",
    """
      Removing the dial
      3 steps, 0 screws, 1 turn (no order of these steps has fewer)

      TAKE APART
      Set down the body so that its left faces up.
         1. clip -> tray 1
            Holding: grub screw.
         2. Loosen grub screw
            Holding: dial.
      Turn the body so that its top faces up.
            Loose, and may fall: dial, grub screw.
         3. dial
          * Removed: dial

      PUT BACK
      Set down the body so that its top faces up.
            Loose, and may fall: grub screw.
         3. dial
      Turn the body so that its left faces up.
            Loose, and may fall: dial, grub screw.
         2. Tighten grub screw
         1. clip <- tray 1

      """,
  )
}
