import ./helpers { camera_of, job_of, moves_of, reach }
import ./model { Rig, name_of }
import ./rigs
import ./selection

fn order_for(parsed: Camera, width: Size) -> Order {
  job = reach(parsed, "goal")
  arrange(parsed, job, selection.choose(parsed, job), width)
}

fn names_in_order(text: Str) -> Text {
  parsed = camera_of(text)
  order_for(parsed, 100).removals.map(id => parsed.items[id].name).join(", ")
}

test "a target that's in plain view needs no removals" {
  expect names_in_order("part goal; side top") == ""
}

test "work on one side is done together, and the target's side comes last" {
  expect names_in_order("""
    part goal; side top
    part a; side top; covers goal
    part b; side back; covers goal
    part c; side top; covers goal
    part d; side back; covers goal
    """)
    == "b, d, a, c"
}

test "a part's screws come out just before it does" {
  expect names_in_order("""
    part goal; side top
    screw a screw; holds a
    screw b screw; holds b
    part a; side top; covers goal
    part b; side top; covers goal
    """)
    == "a screw, a, b screw, b"
}

test "a screw stays in while the body is turned, if its side comes up again" {
  expect names_in_order("""
    part goal; side top
    screw lid screw; holds lid
    part lid; side top; covers goal
    part door; side back; covers lid
    part knob; side top; covers door
    """)
    == "knob, door, lid screw, lid"
}

// Returns the steps and stops of a job, with a star before each stop.
fn outline(text: Str, to_reach: Str, to_take: Str = "") -> Text {
  parsed = camera_of(text)
  job = job_of(parsed, to_reach, to_take)
  order = arrange(parsed, job, selection.choose(parsed, job), 100)

  moves = moves_of(order.removals, order.stops)
  moves
    .map(move => "{if move.is_stop { "*" } else { "" }}{parsed.items[move.thing].name}")
    .join(", ")
}

const geared = """
  part a; side top
  part b; side back
  part c; side top
  part lid; side top; covers a, c, door
  screw lid screw; holds lid
  part door; side back; covers b
  """

test "a stop is made while its side is up, and those together are in the order of the notes" {
  expect outline(geared, "c, b, a") == "lid screw, lid, *a, *c, door, *b"
}

test "a part is reached before it comes off for another's sake" {
  expect outline(geared, "a, lid") == "*lid, lid screw, lid, *a"
}

test "a part that's taken has its stop directly after its step" {
  expect outline(geared, "a, lid", to_take: "lid, lid screw")
    == "lid screw, *lid screw, lid, *lid, *a"
}

test "the body is finished first, and then the assembly that was lifted out last" {
  nested = """
    assembly shutter; side front; covers governor
    assembly timer; in shutter
    part spring; in timer
    assembly governor; side front; covers cam
    assembly train; in governor
    part pallet; in train
    part cam; side front
    """
  expect outline(nested, "spring, pallet, cam")
    == "shutter, governor, *cam, train, *pallet, timer, *spring"
}

test "a cover that leaves in a bench assembly is gone before it's taken out of that" {
  expect outline(
    "assembly lens; side front; part ring; in lens; covers gear; part gear; side front",
    "gear",
    to_take: "ring",
  ) == "lens, *gear, ring, *ring"
}

test "an assembly that opens in place is finished before it's lifted out, though that takes a turn" {
  boxed = """
    part lid; side front; covers box
    assembly box; side front; opens in place; covers curtain
    part screen; in box; side top
    part curtain; side top
    """
  expect outline(boxed, "screen, curtain") == "lid, *screen, box, *curtain"
  expect outline(boxed, "curtain", to_take: "screen") == "lid, screen, *screen, box, *curtain"
}

test "a bench assembly is still opened after the one that it came from is lifted out" {
  boxed = """
    assembly box; side front; opens in place; covers curtain
    assembly governor; in box
    part pallet; in governor
    part curtain; side front
    """
  expect outline(boxed, "pallet, curtain") == "governor, box, *curtain, *pallet"
}

// Working backward, the back offers more to do than the front, but the front has to be chosen.
const tempting = """
  part goal; side top
  part a; side back; covers goal
  part b; side back; covers goal
  part c; side front; covers goal
  part d; side back; covers c
  part e; side left; covers d
  """

test "the side with the most to do isn't always the best one" {
  expect names_in_order(tempting) == "e, a, b, d, c"
  expect order_for(camera_of(tempting), 100).has_fewest_turns
}

test "a search that skips orders says so, and still places everything" {
  order = order_for(camera_of(tempting), 1)
  expect not order.has_fewest_turns and order.removals.sorted() == [1, 2, 3, 4, 5]
}

// Tries every order of a tangle's parts. A set of parts that are off is a number with a bit for
// each.
fn fewest_turns(rig: Rig) -> Int {
  size = rig.things.size
  var blockers = List.filled(size, 0)
  for tie in rig.ties { blockers[tie.to] |= 1 << tie.from }

  // By the set that's off, the fewest turns that end with each part.
  var best = List.filled(1 << size, List<(Int, Int)>())
  for off in 0..best.size {
    if off != 0 and best[off].is_empty() { continue }
    for part in 0..size {
      if (off & (1 << part)) != 0 or (blockers[part] & ~off) != 0 { continue }
      turns = best[off].map(((last, so_far)) => {
        if rig.things[last].side == rig.things[part].side { so_far } else { so_far + 1 }
      })

      best[off | (1 << part)].push((part, turns.min() else 0))
    }
  }

  best[best.size - 1].map(((_, turns)) => turns).min() else panic("a tangle has no loops")
}

test "an order has the fewest turns, or says that it may not" {
  set_time_limit(120s)
  var worse_orders = 0
  for seed in 0..300 {
    rig = rigs.tangle(seed)
    fewest = fewest_turns(rig)
    parsed = camera_of(rig.notes())
    job = reach(parsed, name_of(rig.named[0]))
    tasks = selection.choose(parsed, job)
    for width in [1, 2, 3, 5, search_width(job, tasks)] {
      order = arrange(parsed, job, tasks, width)
      turns = rig.turns_for(moves_of(order.removals, order.stops)) else panic("an unsafe order")
      expect turns == fewest or (turns > fewest and not order.has_fewest_turns)
      expect order.has_fewest_turns or width <= 5
      if turns > fewest { worse_orders += 1 }
    }
  }

  expect worse_orders >= 50
}
