import ./coverage { Coverage }
import ./helpers { camera_of, id_of, ids_of, moves_of, plan_for, reach }
import ./model { Move, Rig, removed_in }
import ./rigs
import ./walk { turn_count }

test "small things fill the tray in order, and come back in reverse" {
  parsed = camera_of("""
    part goal; side top
    part lid; side top; covers goal, shim
    screws pins; count 3; holds lid
    small shim; side top; covers goal
    screw spare; holds goal
    """)
  plan = make(parsed, reach(parsed, "goal"))
  pins = Step { number: 1, item: id_of(parsed, "pins"), compartment: 1 }
  lid = Step { number: 2, item: id_of(parsed, "lid"), compartment: none }
  shim = Step { number: 3, item: id_of(parsed, "shim"), compartment: 2 }

  expect plan.steps == [pins, lid, shim] and plan.reassembly == [shim, lid, pins]
  expect plan.tray == ids_of(parsed, "pins, shim")
  expect plan.stops.map(stop => (stop.target.item, stop.steps_done)) == [(id_of(parsed, "goal"), 3)]
}

test "a screw that holds two parts comes out once" {
  parsed = camera_of("""
    part goal; side top
    part a; side top; covers goal
    part b; side top; covers goal
    screw shared; holds a, b, a
    """)
  plan = make(parsed, reach(parsed, "goal"))
  expect plan.tray == ids_of(parsed, "shared")
  expect plan.reassembly.map(step => step.item) == ids_of(parsed, "b, a, shared")
}

test "screws inside an assembly that stays whole aren't in the tray" {
  parsed = camera_of("""
    part goal; side top
    assembly meter; side top; covers goal
    part coil; in meter
    screw coil screw; holds coil
    """)
  expect make(parsed, reach(parsed, "goal")).tray.is_empty()
}

fn Plan.moves(self) -> List<Move> { moves_of(@order, @stops) }

// Plans a random job, and compares it with every other way of doing it. Returns what the job turned
// out to involve.
fn compare_with_model(rig: Rig) -> List<Text> {
  ways = rig.every_way()
  plan = plan_for(rig) else {
    expect ways.is_empty()
    return ["deadlock"]
  }

  order = plan.order.map(item => Int(item))
  off = order.sorted()
  opened = rig.opened_by(off)
  expect turn_count(plan) == rig.turns_for(plan.moves())
  expect plan.has_fewest_turns and ways.get(off) == turn_count(plan)
  for other, _ in ways {
    expect not is_strict_subset(other, off)
    expect not is_strict_subset(rig.opened_by(other), opened)
    if Set.of(rig.opened_by(other)) == Set.of(opened) {
      expect not leaves_more_in_place(rig, other, off)
    }
  }

  var features = order.flat_map(thing => features_of(rig, thing))
  features.push(
    if opened.any(assembly => not off.has(assembly)) {
      "opened in place"
    } else if not opened.is_empty() {
      "opened and lifted"
    } else if turn_count(plan) >= 2 {
      "several turns"
    } else {
      "simple"
    }
  )
  Set.of(features).keys()
}

// Whether this way lifts out only some of the opened assemblies that the other does, down to any
// depth.
fn leaves_more_in_place(rig: Rig, way: [Int], than: [Int]) -> Bool {
  opened = rig.opened_by(than)
  opened.any(deepest => {
    outer = opened.filter(assembly => rig.outward(assembly).size <= rig.outward(deepest).size)
    is_strict_subset(way.filter(id => outer.has(id)), than.filter(id => outer.has(id)))
  })
}

fn features_of(rig: Rig, removed: Int) -> List<Text> {
  thing = rig.things[removed]
  var features = List<Text>()
  if not rig.tied_to(removed, "holds").is_empty() { features.push("held by {thing.kind}") }
  if thing.count > 1 { features.push("several {thing.kind}") }
  if thing.inherits_side {
    features.push(if thing.is_screw() { "side of what's held" } else { "side of the assembly" })
  }

  features
}

fn is_strict_subset(few: [Int], many: [Int]) -> Bool {
  few.size < many.size and few.all(item => many.has(item))
}

test "no other way removes less, opens less or turns less" {
  set_time_limit(120s)
  var seen = Coverage()
  for seed in 0..3000 {
    for feature in compare_with_model(rigs.small(seed)) { seen.add(feature) }
  }

  outcomes: List<Text> = [
    "deadlock", "opened in place", "opened and lifted", "several turns", "simple",
  ]
  fasteners: List<Text> = [
    "held by screw", "held by screws", "held by small", "held by part", "held by assembly",
  ]
  counts: List<Text> = ["several screws", "several small"]
  sides: List<Text> = ["side of what's held", "side of the assembly"]
  seen.expect_just(outcomes + fasteners + counts + sides, at_least: 100)
}

test "no other way does better where there's a choice of assemblies" {
  set_time_limit(120s)
  var planned = 0
  for seed in 0..1000 {
    if compare_with_model(rigs.knot(seed)) != ["deadlock"] { planned += 1 }
  }

  expect planned >= 700
}

test "the model can follow the plan for a large camera" {
  set_time_limit(120s)
  var long_jobs = 0, deep_jobs = 0
  for seed in 0..300 {
    rig = rigs.large(seed)
    plan = plan_for(rig) else continue
    order = plan.order.map(item => Int(item))
    expect turn_count(plan) == rig.turns_for(plan.moves())
    if order.size >= 20 { long_jobs += 1 }
    if rig.opened_by(order).size >= 4 { deep_jobs += 1 }
  }

  expect long_jobs >= 100 and deep_jobs >= 50
}

// What a job of several parts turned out to involve, that a job of one never does.
fn meetings_in(rig: Rig, moves: [Move]) -> List<Text> {
  off = removed_in(moves)
  on_bench = Set.of(rig.pieces(moves).filter_map(piece => piece)).keys()
  flags = [
    ("reached and then removed", off.any(id => rig.named.has(id) and not rig.taken.has(id))),
    (
      "lifted with a named part in it",
      off.any(id => rig.things[id].opens_in_place and rig.opened_by([]).has(id)),
    ),
    (
      "side by side on the bench",
      on_bench.any(a => on_bench.any(b => not rig.outward(a).has(b) and not rig.outward(b).has(a))),
    ),
  ]

  flags.filter_map(((name, is_met)) => if is_met { Text(name) } else { none })
}

type Shape = small | knot

test "no other way does better for several parts" {
  set_time_limit(120s)
  (shape, first_seed) = each((Shape.small, 0), (Shape.small, 1000), (Shape.knot, 0))
  var planned = 0
  for seed in first_seed..first_seed + 1000 {
    rig = if shape is :knot { rigs.knot(seed) } else { rigs.small(seed) }
    if compare_with_model(rigs.with_more_named(rig, seed, 3)) != ["deadlock"] { planned += 1 }
  }

  expect planned >= 500
}

test "the model can follow the plan for many parts of a large camera" {
  set_time_limit(120s)
  var seen = Coverage()
  for seed in 0..600 {
    rig = rigs.with_more_named(rigs.large(seed), seed, 20)
    plan = plan_for(rig) else continue
    expect plan.has_fewest_turns and turn_count(plan) == rig.turns_for(plan.moves())
    for meeting in meetings_in(rig, plan.moves()) { seen.add(meeting) }
  }

  seen.expect_just(
    ["reached and then removed", "lifted with a named part in it", "side by side on the bench"],
    at_least: 50,
  )
}
