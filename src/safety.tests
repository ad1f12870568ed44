import random
import ./helpers { camera_of, ids_of, reach, remove }
import ./rigs

fn can_reach(text: Str, target: Str, order: Str) -> Bool {
  parsed = camera_of(text)
  check(parsed, reach(parsed, target), ids_of(parsed, order))
}

fn can_remove(text: Str, target: Str, order: Str) -> Bool {
  parsed = camera_of(text)
  check(parsed, remove(parsed, target), ids_of(parsed, order))
}

const lidded = """
  part lid; side top; covers gear
  screw lid screw; holds lid
  part gear; side top
  screw gear screw; holds gear
  """

test "screws come out first, and only once" {
  expect can_reach(lidded, "gear", "lid screw, lid")
  expect not can_reach(lidded, "gear", each("", "lid screw", "lid", "lid, lid screw"))
  expect not can_reach(lidded, "gear", "lid screw, lid, lid")
}

test "the target comes off just when the job says so" {
  expect can_remove(lidded, "gear", "lid screw, lid, gear screw, gear")
  expect not can_remove(lidded, "gear", each("lid screw, lid", "lid screw, lid, gear"))
  expect not can_reach(lidded, "gear", "lid screw, lid, gear screw, gear")
}

const lens = """
  part hood; side front; covers lens
  part glass; in lens; covers blades
  part blades; side front
  assembly lens; side front
  """

test "a blocker is gone once its assembly is" { expect can_reach(lens, "blades", "hood, lens") }

test "an assembly is opened on the bench unless it opens in place" {
  expect not can_reach(lens, "blades", "hood, glass")
  expect can_reach("{lens}; opens in place", "blades", "hood, glass")
  expect not can_reach("{lens}; opens in place", "blades", "glass, hood")
}

test "an assembly can't be lifted while something in it is fastened to the body" {
  wired = "{lens}; small clip; side front; holds glass"
  expect not can_remove(wired, "lens", "hood, lens")
  expect can_remove(wired, "lens", "hood, clip, lens")
}

// The planner only offers orders that are safe, so its tests can't show that the check refuses any.
test "the check agrees with the model on every step of a random teardown" {
  set_time_limit(120s)
  for seed in 0..500 {
    rig = rigs.small(seed)
    parsed = camera_of(rig.notes())
    var rng = random.new(seed), off = List<Int>()
    loop {
      removals = off.map(thing => Id(thing))
      var free = List<Int>()
      for target in 0..rig.things.size {
        can_take = rig.can_take(off, target)
        is_in_view = rig.can_see(off, target) and not off.has(target)
        expect check(parsed, Job { target, removes_target: true }, removals + [target]) == can_take
        expect check(parsed, Job { target }, removals) == is_in_view
        if can_take { free.push(target) }
      }

      off.push(rng.choice(free) else break)
    }
  }
}
