import ./coverage { Coverage }
import ./helpers { camera_of, job_of, reach, remove }
import ./instructions { Handling, Instruction, Opening }
import ./jobs { Marking, random_jobs }
import ./plan as plans

const folder = """
  camera Folder
  assembly shutter; side front
  screws mount screws; count 2; side back; holds shutter; note Brass.
  assembly lens; in shutter; covers blades
  part glass; in lens
  part blades; in shutter; side back; note Never oil.
  """

test "a checklist has every step, there and back" {
  parsed = camera_of(folder)
  expect write(plans.make(parsed, reach(parsed, "blades"))) == """
    Folder
    Reaching the blades
    3 steps, 2 screws, 2 turns (no order of these steps has fewer)

    TAKE APART
    Set down the body so that its back faces up.
       1. 2 × mount screws -> tray 1
          Holding: shutter.
          Brass.
    Turn the body so that its front faces up.
          Loose, and may fall: shutter.
       2. shutter
          Lift out, to open on the bench.
    Set down the shutter so that its front faces up.
       3. lens
          Lift out whole: glass.
    Turn the shutter so that its back faces up.
        * Reached: blades
          Never oil.

    PUT BACK
    Set down the shutter so that its front faces up.
       3. lens
    Set down the body so that its front faces up.
       2. shutter
    Turn the body so that its back faces up.
          Loose, and may fall: shutter.
       1. 2 × mount screws <- tray 1
          Brass.

    """
}

test "the title lists each part once, in the order of the notes" {
  parsed = camera_of("part a; side top; part b; side top; part c; side top")
  (to_reach, to_take, title) = each(
    ("b, a, b", "", "Reaching the a and the b"),
    ("", "c, b, a", "Removing the a, the b and the c"),
    ("c, b, a", "c", "Reaching the a and the b; removing the c"),
    ("b", "c, a", "Reaching the b; removing the a and the c"),
  )
  expect write(plans.make(parsed, job_of(parsed, to_reach, to_take))).lines()[0] == title
}

test "there's nothing to put back if nothing came off" {
  parsed = camera_of("part knob; side top")
  expect write(plans.make(parsed, reach(parsed, "knob"))) == """
    Reaching the knob
    0 steps, 0 screws, 0 turns (no order of these steps has fewer)

    TAKE APART
    Set down the body so that its top faces up.
        * Reached: knob

    """
}

test "an assembly that was opened in place isn't called whole" {
  parsed = camera_of("""
    assembly lens; side front; opens in place
    part ring; in lens; covers pin
    screw pin; holds lens
    """)
  text = write(plans.make(parsed, remove(parsed, "lens")))
  expect text.contains("3. lens\n      Lift out what's left of it.\n    * Removed: lens\n")
}

test "the total of screws doesn't overflow" {
  most = Int.max_value()
  parsed =
    camera_of("part a; side top; screws b; count {most}; holds a; screws c; count 2; holds a")
  expect write(plans.make(parsed, remove(parsed, "a"))).contains("9223372036854775809 screws")
}

test "a part that loses its last screw but stays on gets a warning" {
  parsed = camera_of("""
    part lid; side top
    part shoe; side top
    part lug; side top
    screw shared; holds lid, shoe, lug
    screw lug screw; holds lug
    """)
  text = write(plans.make(parsed, remove(parsed, "lid")))
  expect text.contains("Holding: lid, shoe, lug.\n      Stays on, but will be loose: shoe.\n")
}

test "a loosened screw is still on the piece, and is loose if its own clip is off" {
  parsed = camera_of("""
    part dial; side top
    screw grub; side left; holds dial; loosens in place
    small clip; side left; holds grub
    """)
  text = write(plans.make(parsed, remove(parsed, "dial")))
  expect text.contains("top faces up.\n      Loose, and may fall: dial, grub.\n   3. dial\n")
}

test "she's told to check a part at the step that first hides it, even if it was taken off" {
  parsed = camera_of("""
    part lid; side top; covers plate, gear; note Gently.
    part plate; side top; covers gear, cam
    part gear; side top
    part cam; side top
    part knob; side top
    """)
  text = write(plans.make(parsed, job_of(parsed, "knob, cam, plate", "gear")))
  expect text.cut_text("PUT BACK\n").1 == """
    Set down the body so that its top faces up.
       3. gear
       2. plate
          Check first, as this hides: gear, cam.
       1. lid
          Check first, as this hides: plate.
          Gently.

    """
}

test "a part under a loosened screw is hidden as soon as the screw's assembly is refitted" {
  parsed = camera_of("""
    assembly lens; side front; opens in place
    part ring; in lens
    screw grub; holds ring; covers curtain; loosens in place
    part curtain; side back
    part cam; side back
    part lid; side back; covers cam
    small shim; in lens; covers lid
    """)
  text = write(plans.make(parsed, job_of(parsed, "curtain, cam", "ring, lens")))
  expect text.cut_text("PUT BACK\n").1 == """
    Set down the body so that its back faces up.
       4. lid
          Check first, as this hides: cam.
    Turn the body so that its front faces up.
       3. lens
          Check first, as this hides: curtain.
       2. ring
       1. Tighten grub

    """
}

// Reads one half of a checklist as a repairer would. `arrow` leads to a step's compartment.
fn read_half(text: Str, arrow: Str) -> List<Instruction> {
  var found = List<Instruction>(), handling: Handling? = none, openings = List<Opening>()
  for line in text.lines() {
    if line.strip_prefix("Before opening the ") is some(rest) {
      (assembly, some(note)) = rest.cut_text(": ") else panic("no note in {line}")
      openings.push(Opening { assembly, note })
    } else if not line.starts_with(" ") {
      expect handling is none and openings.is_empty()
      handling = Handling.read(line.trim_suffix("."))
    } else if line[..6].is_blank() {
      expect openings.is_empty()
      if edit handling is some(above) {
        above.add_warning(line[6..])
      } else {
        found[found.size - 1].add_remark(line[6..])
      }
    } else {
      (label, tray) = line[6..].cut_text(" {arrow} tray ")
      found.push(Instruction {
        handling: handling.take(),
        openings: replace(edit openings, []),
        number: line[..6].trim().trim_suffix(".").to_int(),
        label,
        tray: tray?.to_int(),
      })
    }
  }

  expect handling is none and openings.is_empty()
  found
}

test "a repairer can follow the checklist for a random camera, there and back" {
  set_time_limit(120s)
  var warnings = Coverage()
  for (rig, plan) in random_jobs(each(Marking.all)) {
    (top, some(steps)) = write(plan).cut_text("\n\nTAKE APART\n") else panic("no steps")
    (first_half, second_half) = steps.cut_text("\nPUT BACK\n")
    apart = read_half(first_half, "->")
    moves = instructions.moves_in(apart)

    expect top.lines()[1].starts_with("{instructions.totals(rig, moves)} (")
    instructions.expect_forewarned(rig, apart)
    expect apart == instructions.taking_apart(rig, moves)
    expect read_half(second_half else "", "<-") == instructions.putting_back(rig, moves)

    for handling in apart.filter_map(step => step.handling) {
      if not handling.warning.is_empty() {
        action = if handling.is_turn { "turning" } else { "setting down" }
        piece = if handling.piece == "body" { "the body" } else { "an assembly" }
        warnings.add("{action} {piece}")
      }
    }
  }

  // Setting down the body has no warning, as the camera is still whole.
  warnings.expect_just(
    ["turning the body", "turning an assembly", "setting down an assembly"],
    at_least: 50,
  )
}
