// Screws that are marked "loosens in place".
import server/scenarios
import ../main { expect_checklist }

test "loosened screws are tightened again, and leave no gap in the tray" with scenarios {
  text = """
    camera Test rangefinder
    screw dial cap; holds dial plate
    part dial plate; side top; covers grub screws, speed dial
    screws grub screws; count 3; holds speed dial; loosens in place; note Set the dial to B first.
    part speed dial; side top; covers top screws, top cover
    screws top screws; count 2; holds top cover
    part top cover; side top; covers speed cam
    part speed cam; side top
    """
  expect_checklist(
    text,
    "'speed cam'",
    """
      Test rangefinder
      Reaching the speed cam
      6 steps, 3 screws, 0 turns (no order of these steps has fewer)

      TAKE APART
      Set down the body so that its top faces up.
         1. dial cap -> tray 1
            Holding: dial plate.
         2. dial plate
         3. Loosen 3 × grub screws
            Holding: speed dial.
            Set the dial to B first.
         4. speed dial
         5. 2 × top screws -> tray 2
            Holding: top cover.
         6. top cover
          * Reached: speed cam

      PUT BACK
      Set down the body so that its top faces up.
         6. top cover
         5. 2 × top screws <- tray 2
         4. speed dial
         3. Tighten 3 × grub screws
            Set the dial to B first.
         2. dial plate
         1. dial cap <- tray 1

      """,
  )
}

test "a single screw is loosened with its own side up" with scenarios {
  text = """
    part rewind knob; side top
    screw set screw; side left; holds rewind knob; Loosens  In Place; loosens in place
    """
  expect_checklist(
    text,
    "'rewind knob' --remove",
    """
      Removing the rewind knob
      2 steps, 0 screws, 1 turn (no order of these steps has fewer)

      TAKE APART
      Set down the body so that its left faces up.
         1. Loosen set screw
            Holding: rewind knob.
      Turn the body so that its top faces up.
            Loose, and may fall: rewind knob.
         2. rewind knob
          * Removed: rewind knob

      PUT BACK
      Set down the body so that its top faces up.
         2. rewind knob
      Turn the body so that its left faces up.
            Loose, and may fall: rewind knob.
         1. Tighten set screw

      """,
  )
}

test "screws come right out if they cover a part that has to come off" with scenarios {
  text = """
    part speed dial; side top; covers speed cam
    screws grub screws; count 2; holds speed dial; covers detent; loosens in place
    part detent; side top; covers speed dial
    part speed cam; side top
    """
  expect_checklist(
    text,
    "'speed cam'",
    """
      Reaching the speed cam
      3 steps, 2 screws, 0 turns (no order of these steps has fewer)

      TAKE APART
      Set down the body so that its top faces up.
         1. 2 × grub screws -> tray 1
            Holding: speed dial.
         2. detent
         3. speed dial
          * Reached: speed cam

      PUT BACK
      Set down the body so that its top faces up.
         3. speed dial
         2. detent
         1. 2 × grub screws <- tray 1

      """,
  )
}

const lens_on_mount = """
  screws mount screws; count 4; holds lens
  assembly lens; side front; covers curtain
  screws ring screws; count 3; holds aperture ring; loosens in place
  part aperture ring; in lens; side back; covers iris
  part iris; in lens; side back
  part curtain; side front
  """

test "screws are loosened in an assembly on the bench" with scenarios {
  expect_checklist(
    lens_on_mount,
    "iris curtain",
    """
      Reaching the iris and the curtain
      4 steps, 4 screws, 0 turns (no order of these steps has fewer)

      TAKE APART
      Set down the body so that its front faces up.
         1. 4 × mount screws -> tray 1
            Holding: lens.
         2. lens
            Lift out, to open on the bench.
          * Reached: curtain
      Set down the lens so that its back faces up.
         3. Loosen 3 × ring screws
            Holding: aperture ring.
         4. aperture ring
          * Reached: iris

      PUT BACK
      Set down the lens so that its back faces up.
         4. aperture ring
            Check first, as this hides: iris.
         3. Tighten 3 × ring screws
      Set down the body so that its front faces up.
         2. lens
            Check first, as this hides: curtain.
         1. 4 × mount screws <- tray 1

      """,
  )
}

test "nothing is loosened in an assembly that stays whole" with scenarios {
  expect_checklist(
    lens_on_mount,
    "curtain",
    """
      Reaching the curtain
      2 steps, 4 screws, 0 turns (no order of these steps has fewer)

      TAKE APART
      Set down the body so that its front faces up.
         1. 4 × mount screws -> tray 1
            Holding: lens.
         2. lens
            Lift out whole: aperture ring, iris.
          * Reached: curtain

      PUT BACK
      Set down the body so that its front faces up.
         2. lens
         1. 4 × mount screws <- tray 1

      """,
  )
}
