import ./helpers { camera_of, reach, remove }
import ./plan as plans

const folder = """
  camera Folder
  assembly shutter; side front
  screws mount screws; count 2; side back; holds shutter; note Brass.
  assembly lens; in shutter; covers blades
  part glass; in lens
  part blades; in shutter; side back; note Never oil.
  """

test "a checklist has every step, there and back" {
  parsed = camera_of(folder)
  expect write(plans.make(parsed, reach(parsed, "blades"))) == """
    Folder
    Reaching the blades
    3 steps, 2 screws, 2 turns (no order has fewer)

    TAKE APART
    Set down the body so that its back faces up.
       1. 2 × mount screws -> tray 1
          Holding: shutter.
          Brass.
    Turn the body so that its front faces up.
       2. shutter
          Lift out, to open on the bench.
    Set down the shutter so that its front faces up.
       3. lens
          Lift out whole: glass.
    Turn the shutter so that its back faces up.
        * Reached: blades
          Never oil.

    PUT BACK
    Set down the shutter so that its front faces up.
       3. lens
    Set down the body so that its front faces up.
       2. shutter
    Turn the body so that its back faces up.
       1. 2 × mount screws <- tray 1
          Brass.

    """
}

test "there's nothing to put back if nothing came off" {
  parsed = camera_of("part knob; side top")
  expect write(plans.make(parsed, reach(parsed, "knob"))) == """
    Reaching the knob
    0 steps, 0 screws, 0 turns (no order has fewer)

    TAKE APART
    Set down the body so that its top faces up.
        * Reached: knob

    """
}

test "an assembly that was opened in place isn't called whole" {
  parsed = camera_of("""
    assembly lens; side front; opens in place
    part ring; in lens; covers pin
    screw pin; holds lens
    """)
  text = write(plans.make(parsed, remove(parsed, "lens")))
  expect text.contains("3. lens\n      Lift out what's left of it.\n    * Removed: lens\n")
}

test "the total of screws doesn't overflow" {
  most = Int.max_value()
  parsed =
    camera_of("part a; side top; screws b; count {most}; holds a; screws c; count 2; holds a")
  expect write(plans.make(parsed, remove(parsed, "a"))).contains("9223372036854775809 screws")
}

test "a part that loses its last screw but stays on gets a warning" {
  parsed = camera_of("""
    part lid; side top
    part shoe; side top
    part lug; side top
    screw shared; holds lid, shoe, lug
    screw lug screw; holds lug
    """)
  text = write(plans.make(parsed, remove(parsed, "lid")))
  expect text.contains("Holding: lid, shoe, lug.\n      Stays on, but will be loose: shoe.\n")
}
