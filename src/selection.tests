import ./helpers { camera_of, reach, remove }

// Returns what comes off, in the order of the notes, or else why nothing can.
fn describe(parsed: Camera, job: Job) -> Text {
  tasks = choose(parsed, job) catch deadlock { return deadlock.explain(parsed) }
  tasks.filter(task => not task.is_stop).map(task => parsed.items[task.item].name).join(", ")
}

fn to_reach(text: Str, target: Str) -> Text {
  parsed = camera_of(text)
  describe(parsed, reach(parsed, target))
}

fn to_remove(text: Str, target: Str) -> Text {
  parsed = camera_of(text)
  describe(parsed, remove(parsed, target))
}

const body = """
  part lid; side top; covers gear
  screw lid screw; holds lid
  part gear; side top
  screw gear screw; holds gear
  part base; side bottom
  """

test "only what's in the way comes off" {
  expect to_reach(body, "gear") == "lid, lid screw"
  expect to_remove(body, "gear") == "lid, lid screw, gear, gear screw"
  expect to_reach(body, "base") == ""
}

test "parts that are behind the same cover share its removal" {
  expect to_reach(body, "gear, gear screw, base") == "lid, lid screw"
  expect to_remove(body, "base, lid") == "lid, lid screw, base"
}

const lens = """
  part blades; side front
  part ring; in lens; covers blades
  part glass; in lens
  screw mount screw; holds lens
  assembly lens; side front
  """

test "an assembly that's in the way lifts out whole, even if opening it would be quicker" {
  expect to_reach(lens, "blades") == "mount screw, lens"
  expect to_reach("{lens}; opens in place", "blades") == "mount screw, lens"
}

test "an assembly is lifted out to reach what's in it, unless it opens in place" {
  expect to_reach(lens, "glass") == "mount screw, lens"
  expect to_remove("{lens}; opens in place", "glass") == "glass"
}

test "an assembly with a named part inside counts as opened, so it stays where it is" {
  expect to_reach("{lens}; opens in place", "blades, glass") == "ring"
}

test "a job may need less than its parts would one by one" {
  expect to_reach(lens, "blades, glass") == "mount screw, lens"
  expect to_remove("{lens}; opens in place", "blades, ring") == "blades, ring"
}

const cap = "part cap; in lens; covers mount screw"

test "an assembly that hides its own screws is opened, and no further than it has to be" {
  expect to_remove("{lens}; opens in place; {cap}", "lens") == "mount screw, lens, cap"
  expect to_reach("{lens}; opens in place; {cap}", "blades") == "ring"
}

test "if one of two assemblies has to be opened, the first in the notes stays whole" {
  meter = "assembly meter; side top; opens in place; part needle; in meter; covers gear"
  finder = "assembly finder; side top; opens in place; part mask; in finder; covers pin"
  gear = "part gear; side top; holds finder; screw pin; holds meter"
  expect to_reach("{meter}; {finder}; {gear}", "gear") == "meter, mask, pin"
  expect to_reach("{finder}; {meter}; {gear}", "gear") == "needle"
}

test "no other assembly is opened to spare the one that the target is in" {
  shutter = """
    assembly shutter; side front; opens in place
    part blades; in shutter
    part dial; in shutter; covers pin
    """
  meter = """
    assembly meter; side front; opens in place
    part needle; in meter; covers blades
    screw pin; holds meter
    """
  expect to_reach("{shutter}; {meter}", "blades") == "dial, meter, pin"
  expect to_reach("{meter}; {shutter}", "blades") == "meter, pin, dial"
}

const board = """
  assembly board; side front; opens in place
  part cap; in board; covers board screw
  screw board screw; holds board
  part gear; side front
  """

test "an opened assembly isn't lifted out in place of a whole one inside it" {
  cell = "assembly cell; in board; covers gear"
  expect to_reach(each("{board}; {cell}", "{cell}; {board}"), "gear") == "cell"
}

test "of two opened assemblies, the outer one stays on the camera" {
  cell = "assembly cell; in board; opens in place; covers gear"
  flap = "part flap; in cell; covers cell screw, board screw; screw cell screw; holds cell"
  expect to_reach(each("{board}; {cell}; {flap}", "{cell}; {board}; {flap}"), "gear")
    == "cell, flap, cell screw"
}

test "a deadlock is explained" {
  expect to_reach("{lens}; {cap}", "glass")
    == "these are in each other's way: \"mount screw\" holds \"lens\"; "
      + "\"cap\" covers \"mount screw\"; \"cap\" is in \"lens\", which isn't marked \"opens in place\""
}

test "a deadlock goes into and out of assemblies one level at a time" {
  nest = "part c; in b; covers d; assembly b; in a; opens in place; assembly a; side top"
  d = "part d; side top"
  start = "these are in each other's way: "
  expect to_reach("{nest}; opens in place; {d}; covers a", "d")
    == start + `"c" is in "b"; "b" is in "a"; "d" covers "a"; "c" covers "d"`
  expect to_reach("{nest}; {d}; holds a", "d")
    == start
      + `"c" is in "b"; "b" is in "a", which isn't marked "opens in place"; `
      + `"d" holds "a"; "c" covers "d"`
  expect to_remove("{nest}; {d}; holds c", "a")
    == start
      + `"b" is in "a"; "c" is in "b"; "d" holds "c"; "c" covers "d"; `
      + `"c" is in "b"; "b" is in "a", which isn't marked "opens in place"`
}

test "a deadlock only stops the jobs that run into it" {
  tangled = "{body}; part a; side top; covers b; part b; side top; covers a"
  expect to_reach(tangled, "gear") == "lid, lid screw"
  expect to_reach(tangled, each("a", "gear, a"))
    == "these are in each other's way: \"a\" covers \"b\"; \"b\" covers \"a\""
}
