// A slow model of a small camera, which tries every way of taking it apart. It tracks which loose
// piece each thing is on, and uses none of the program's code.
import random

data Thing { kind: Text, side: Text, parent: Int?, opens_in_place: Bool }
data Tie { verb: Text, from: Int, to: Int }
pub type Rig { things: List<Thing>, ties: List<Tie>, pub target: Int, pub removes_target: Bool }

const kinds: List<Text> = ["part", "part", "small", "assembly", "assembly"]
const sides: List<Text> = ["top", "front", "back"]

pub fn random_rig(edit rng: random.Rng) -> Rig {
  size = rng.between(3, 7)
  var rig = Rig { things: [], ties: [], target: rng.below(size), removes_target: rng.chance(0.5) }
  for id in 0..size {
    outer = rng.below(id + 1)
    rig.things.push(Thing {
      kind: if id == 0 { "assembly" } else { kinds[rng.below(kinds.size)] },
      side: sides[rng.below(sides.size)],
      parent: if outer < id and rig.things[outer].kind == "assembly" { outer } else { none },
      opens_in_place: rng.chance(0.6),
    })
  }

  for screw in size..size + 2 {
    held = rng.below(size)
    other = rng.below(size)
    parent = rig.things[held].parent
    rig.things.push(Thing { ..rig.things[held], kind: "screw", side: sides[rng.below(sides.size)] })
    rig.ties.push(Tie { verb: "holds", from: screw, to: held })
    if parent is none or rig.outward(other)[1..].any(outer => outer == parent) {
      rig.ties.push(Tie { verb: "holds", from: screw, to: other })
    }
  }

  // Covers mostly point toward the target, so that jobs are long and deadlocks aren't too common.
  var needed: List<Int> = [rig.target]
  for _ in 0..rng.below(10) {
    from = rng.below(rig.things.size)
    to = if rng.chance(0.8) { needed[rng.below(needed.size)] } else { rng.below(rig.things.size) }
    if needed.has(from) and rng.chance(0.8) { continue }
    if rig.outward(from).has(to) or rig.outward(to).has(from) { continue }
    rig.ties.push(Tie { verb: "covers", from, to })
    needed.push(from)
  }

  rig
}

pub fn Rig.notes(self) -> Text {
  var text = ""
  for id, thing in @things {
    text.add("{thing.kind} t{id}\nside {thing.side}\n")
    if thing.kind != "screw" and thing.parent is some(parent) { text.add("in t{parent}\n") }
    if thing.kind == "assembly" and thing.opens_in_place { text.add("opens in place\n") }
    for tie in @ties {
      if tie.from == id { text.add("{tie.verb} t{tie.to}\n") }
    }
  }

  text
}

// The thing, and then each assembly around it.
fn Rig.outward(self, thing: Int) -> List<Int> {
  var path: List<Int> = [thing]
  while @things[path[path.size - 1]].parent is some(parent) { path.push(parent) }
  path
}

// The loose piece that a thing is on, or none for the body.
fn Rig.piece(self, off: [Int], thing: Int) -> Int? {
  @outward(thing).first_where(outer => off.has(outer))
}

fn Rig.live_ties(self, off: [Int]) -> List<Tie> {
  @ties.filter(tie => @piece(off, tie.from) == @piece(off, tie.to))
}

fn Rig.can_see(self, off: [Int], thing: Int) -> Bool {
  path = @outward(thing)
  path[1..].all(outer => off.has(outer) or @things[outer].opens_in_place)
    and not @live_ties(off).any(tie => tie.verb == "covers" and path.has(tie.to))
}

// A tie may only be broken by taking away what covers, or the very screw that holds.
fn Rig.can_take(self, off: [Int], thing: Int) -> Bool {
  if off.has(thing) or not @can_see(off, thing) { return false }
  after = off + [thing]
  @live_ties(off).all(tie => {
    if @piece(after, tie.from) == @piece(after, tie.to) { return true }
    tie.from == thing or (tie.verb == "covers" and @piece(after, tie.from) == thing)
  })
}

fn Rig.is_done(self, off: [Int]) -> Bool {
  @can_see(off, @target) and off.has(@target) == @removes_target
}

// Counts the turns, or returns none if the order can't be followed or doesn't do the job.
pub fn Rig.turns_for(self, order: [Int]) -> Int? {
  for at, thing in order {
    if not @can_take(order[..at], thing) { return none }
  }

  if @is_done(order) {
    @turns(if @removes_target { order } else { order + [@target] })
  } else {
    none
  }
}

fn Rig.turns(self, order: [Int]) -> Int {
  var turns = 0
  for at in 1..order.size {
    is_same_piece = @piece(order[..at - 1], order[at - 1]) == @piece(order[..at], order[at])
    if is_same_piece and @things[order[at - 1]].side != @things[order[at]].side { turns += 1 }
  }

  turns
}

// Maps each sorted set of removals that does the job to the fewest turns that it can be done in.
pub fn Rig.every_way(self) -> Map<List<Int>, Int> {
  var ways = Map<List<Int>, Int>(), orders: List<List<Int>> = [[]]
  while not orders.is_empty() {
    // Of the orders that have the same removals and the same last step, only the best goes on.
    var best = Map<(List<Int>, Int), List<Int>>()
    for order in orders {
      if @turns_for(order) is some(turns) {
        edit fewest = ways.get_or_insert(order.sorted(), turns)
        fewest = min(fewest, turns)
        continue
      }

      for thing in 0..@things.size {
        if not @can_take(order, thing) { continue }
        longer = order + [thing]
        edit kept = best.get_or_insert((longer.sorted(), thing), longer)
        if @turns(longer) < @turns(kept) { kept = longer }
      }
    }

    orders = best.values()
  }

  ways
}

pub fn Rig.opened_by(self, off: [Int]) -> List<Int> {
  Set.of(off.flat_map(thing => copy @outward(thing)[1..])).keys()
}
