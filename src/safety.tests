import random
import ./camera { Target }
import ./helpers { camera_of, id_of, ids_of, job_of, job_of_one, reach }
import ./rigs

// Whether these removals and then a stop pass both checks, as a job of one part.
fn does_job(parsed: Camera, item: Id, is_taken: Bool, removals: [Id]) -> Bool {
  job = job_of_one(item, is_taken)
  stop = Stop { target: job.targets[0], steps_done: removals.size }
  check(parsed, job, removals) and check_stops(parsed, job, removals, [stop])
}

fn can_reach(text: Str, target: Str, order: Str) -> Bool {
  parsed = camera_of(text)
  does_job(parsed, id_of(parsed, target), false, ids_of(parsed, order))
}

fn can_remove(text: Str, target: Str, order: Str) -> Bool {
  parsed = camera_of(text)
  does_job(parsed, id_of(parsed, target), true, ids_of(parsed, order))
}

const lidded = """
  part lid; side top; covers gear
  screw lid screw; holds lid
  part gear; side top
  screw gear screw; holds gear
  """

test "screws come out first, and only once" {
  expect can_reach(lidded, "gear", "lid screw, lid")
  expect not can_reach(lidded, "gear", each("", "lid screw", "lid", "lid, lid screw"))
  expect not can_reach(lidded, "gear", "lid screw, lid, lid")
}

test "the target comes off just when the job says so" {
  expect can_remove(lidded, "gear", "lid screw, lid, gear screw, gear")
  expect not can_remove(lidded, "gear", each("lid screw, lid", "lid screw, lid, gear"))
  expect not can_reach(lidded, "gear", "lid screw, lid, gear screw, gear")
}

test "every part of the job has to be done" {
  parsed = camera_of(lidded)
  job = job_of(parsed, "lid", "gear")
  expect check(parsed, job, ids_of(parsed, "lid screw, lid, gear screw, gear"))
  expect not check(parsed, job, ids_of(parsed, each("", "lid screw, lid")))
  expect not check(parsed, reach(parsed, "lid, gear"), [])
}

// Each stop is a name and the number of steps before it. The gear screw is the one part to take.
fn can_stop(to_reach: Str, stops: [(Str, Size)]) -> Bool {
  parsed = camera_of(lidded)
  made = stops.map(((name, steps_done)) => {
    Stop {
      target: Target { item: id_of(parsed, name), is_taken: name == "gear screw" },
      steps_done,
    }
  })

  job = job_of(parsed, to_reach, "gear screw")
  check_stops(parsed, job, ids_of(parsed, "lid screw, gear screw, lid"), made)
}

test "each part has one stop, when she can get at it" {
  expect can_stop("lid, gear", [("lid", each(0, 1, 2)), ("gear screw", 2), ("gear", 3)])
  expect not can_stop("lid", [("lid", 3), ("gear screw", 2)])
  expect not can_stop("gear", [("gear", each(2, 4)), ("gear screw", 2)])
  expect not can_stop("", [("gear screw", each(0, 1, 3))])
  expect not can_stop("lid", [("gear screw", 2)])
  expect not can_stop("", [("lid", 0), ("gear screw", 2)])
  expect not can_stop("lid", [("lid", 0), ("lid", 1), ("gear screw", 2)])
}

const lens = """
  part hood; side front; covers lens
  part glass; in lens; covers blades
  part blades; side front
  assembly lens; side front
  """

test "a blocker is gone once its assembly is" { expect can_reach(lens, "blades", "hood, lens") }

test "an assembly is opened on the bench unless it opens in place" {
  expect not can_reach(lens, "blades", "hood, glass")
  expect can_reach("{lens}; opens in place", "blades", "hood, glass")
  expect not can_reach("{lens}; opens in place", "blades", "glass, hood")
}

test "an assembly can't be lifted while something in it is fastened to the body" {
  wired = "{lens}; small clip; side front; holds glass"
  expect not can_remove(wired, "lens", "hood, lens")
  expect can_remove(wired, "lens", "hood, clip, lens")
}

test "there's no stop in an assembly that opens in place once it's been lifted out" {
  parsed = camera_of("{lens}; opens in place")
  job = reach(parsed, "glass")
  steps_done = each(1, 2)
  stop = Stop { target: job.targets[0], steps_done }
  expect check_stops(parsed, job, ids_of(parsed, "hood, lens"), [stop]) == (steps_done == 1)
}

// The planner only offers orders that are safe, so its tests can't show that the check refuses any.
test "the check agrees with the model on every step of a random teardown" {
  set_time_limit(120s)
  for seed in 0..500 {
    rig = rigs.small(seed)
    parsed = camera_of(rig.notes())
    var rng = random.new(seed), off = List<Int>()
    loop {
      removals = off.map(thing => Id(thing))
      var free = List<Int>()
      for target in 0..rig.things.size {
        can_take = rig.can_take(off, target)
        is_in_view = rig.can_get_at(off, target)
        expect does_job(parsed, target, true, removals + [target]) == can_take
        expect does_job(parsed, target, false, removals) == is_in_view
        if can_take { free.push(target) }
      }

      off.push(rng.choice(free) else break)
    }
  }
}
