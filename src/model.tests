// A slow model of a camera, which tries every way of taking it apart. It tracks which loose piece
// each thing is on, and uses none of the program's code.

pub data Thing {
  kind: Text,
  side: Text,
  inherits_side: Bool,
  parent: Int?,
  opens_in_place: Bool = false,
  count: Int = 1,
  note: Text = "",
}

pub data Tie { verb: Text, from: Int, to: Int }
pub data Rig { things: List<Thing>, ties: List<Tie>, target: Int, removes_target: Bool }

pub fn name_of(thing: Int) -> Text { "t{thing}" }

// Odd things are written in another style, with their names in capitals and on one line.
pub fn Rig.notes(self) -> Text {
  var text = ""
  for id, thing in @things {
    text.add("{thing.kind} {name_of(id)}\n")
    if not thing.inherits_side { text.add("side {thing.side}\n") }
    if thing.kind == "screws" or (thing.kind == "small" and thing.count > 1) {
      text.add("count {thing.count}\n")
    }

    if not thing.is_screw() and thing.parent is some(parent) { text.add("in {name_of(parent)}\n") }
    if thing.opens_in_place { text.add("opens in place\n") }
    if not thing.note.is_empty() { text.add("note {thing.note}\n") }
    for verb in ["holds", "covers"] {
      names = @tied_to(id, verb).map(other => name_of(other))
      if id % 2 == 0 {
        for name in names { text.add("{verb} {name}\n") }
      } else if not names.is_empty() {
        text.add("  {verb} {names.join(", ").upper_ascii()}\n")
      }
    }
  }

  text
}

pub fn Thing.is_screw(self) -> Bool { @kind is "screw" | "screws" }

// What this thing covers, or what it holds.
pub fn Rig.tied_to(self, thing: Int, verb: Str) -> List<Int> {
  @ties.filter(tie => tie.from == thing and tie.verb == verb).map(tie => tie.to)
}

// The thing, and then each assembly around it.
pub fn Rig.outward(self, thing: Int) -> List<Int> {
  var path: List<Int> = [thing]
  while @things[path[path.size - 1]].parent is some(parent) { path.push(parent) }
  path
}

// The loose piece that a thing is on, or none for the body.
pub fn Rig.piece(self, off: [Int], thing: Int) -> Int? {
  @outward(thing).first_where(outer => off.has(outer))
}

fn Rig.live_ties(self, off: [Int]) -> List<Tie> {
  @ties.filter(tie => @piece(off, tie.from) == @piece(off, tie.to))
}

pub fn Rig.can_see(self, off: [Int], thing: Int) -> Bool {
  path = @outward(thing)
  path[1..].all(outer => off.has(outer) or @things[outer].opens_in_place)
    and not @live_ties(off).any(tie => tie.verb == "covers" and path.has(tie.to))
}

// It's in view and hasn't come off, and nor has it left in an assembly that opens in place.
pub fn Rig.can_get_at(self, off: [Int], thing: Int) -> Bool {
  is_set_aside = @piece(off, thing) is some(piece) and @things[piece].opens_in_place
  @can_see(off, thing) and not off.has(thing) and not is_set_aside
}

// A tie may only be broken by taking away what covers, or the very screw that holds.
pub fn Rig.can_take(self, off: [Int], thing: Int) -> Bool {
  if off.has(thing) or not @can_see(off, thing) { return false }
  after = off + [thing]
  @live_ties(off).all(tie => {
    if @piece(after, tie.from) == @piece(after, tie.to) { return true }
    tie.from == thing or (tie.verb == "covers" and @piece(after, tie.from) == thing)
  })
}

fn Rig.is_done(self, off: [Int]) -> Bool {
  @can_see(off, @target) and off.has(@target) == @removes_target
}

// Counts the turns, or returns none if the order can't be followed or doesn't do the job.
pub fn Rig.turns_for(self, order: [Int]) -> Int? {
  for at, thing in order {
    if not @can_take(order[..at], thing) { return none }
  }

  if @is_done(order) {
    @turns(if @removes_target { order } else { order + [@target] })
  } else {
    none
  }
}

fn Rig.turns(self, order: [Int]) -> Int {
  var turns = 0
  for at in 1..order.size {
    is_same_piece = @piece(order[..at - 1], order[at - 1]) == @piece(order[..at], order[at])
    if is_same_piece and @things[order[at - 1]].side != @things[order[at]].side { turns += 1 }
  }

  turns
}

// Maps each sorted set of removals that does the job to the fewest turns that it can be done in.
pub fn Rig.every_way(self) -> Map<List<Int>, Int> {
  var ways = Map<List<Int>, Int>(), orders: List<List<Int>> = [[]]
  while not orders.is_empty() {
    // Of the orders that have the same removals and the same last step, only the best goes on.
    var best = Map<(List<Int>, Int), List<Int>>()
    for order in orders {
      if @turns_for(order) is some(turns) {
        edit fewest = ways.get_or_insert(order.sorted(), turns)
        fewest = min(fewest, turns)
        continue
      }

      for thing in 0..@things.size {
        if not @can_take(order, thing) { continue }
        longer = order + [thing]
        edit kept = best.get_or_insert((longer.sorted(), thing), longer)
        if @turns(longer) < @turns(kept) { kept = longer }
      }
    }

    orders = best.values()
  }

  ways
}

// The assemblies that she has to go into, for a removal or for the target.
pub fn Rig.opened_by(self, off: [Int]) -> List<Int> {
  Set.of((off + [@target]).flat_map(thing => copy @outward(thing)[1..])).keys()
}
