// A slow model of a camera, which tries every way of taking it apart. It tracks which loose piece
// each thing is on, and uses none of the program's code.

pub data Thing {
  kind: Text,
  side: Text,
  inherits_side: Bool,
  parent: Int?,
  opens_in_place: Bool = false,
  loosens_in_place: Bool = false,
  count: Int = 1,
  note: Text = "",
}

pub data Tie { verb: Text, from: Int, to: Int }

// `taken` has those of the named things that have to come off.
pub data Rig { things: List<Thing>, ties: List<Tie>, named: List<Int> = [], taken: List<Int> = [] }

// A step that takes the thing off, or a stop at it.
pub data Move { thing: Int, is_stop: Bool }

pub fn removed_in(moves: [Move]) -> List<Int> {
  moves.filter(move => not move.is_stop).map(move => move.thing)
}

pub fn name_of(thing: Int) -> Text { "t{thing}" }

// Odd things are written in another style, with their names in capitals and on one line.
pub fn Rig.notes(self) -> Text {
  var text = ""
  for id, thing in @things {
    text.add("{thing.kind} {name_of(id)}\n")
    if not thing.inherits_side { text.add("side {thing.side}\n") }
    if thing.kind == "screws" or (thing.kind == "small" and thing.count > 1) {
      text.add("count {thing.count}\n")
    }

    if not thing.is_screw() and thing.parent is some(parent) { text.add("in {name_of(parent)}\n") }
    if thing.opens_in_place { text.add("opens in place\n") }
    if thing.loosens_in_place { text.add("loosens in place\n") }
    if not thing.note.is_empty() { text.add("note {thing.note}\n") }
    for verb in ["holds", "covers"] {
      names = @tied_to(id, verb).map(other => name_of(other))
      if id % 2 == 0 {
        for name in names { text.add("{verb} {name}\n") }
      } else if not names.is_empty() {
        text.add("  {verb} {names.join(", ").upper_ascii()}\n")
      }
    }
  }

  text
}

pub fn Thing.is_screw(self) -> Bool { @kind is "screw" | "screws" }

// What this thing covers, or what it holds.
pub fn Rig.tied_to(self, thing: Int, verb: Str) -> List<Int> {
  @ties.filter(tie => tie.from == thing and tie.verb == verb).map(tie => tie.to)
}

// The thing, and then each assembly around it.
pub fn Rig.outward(self, thing: Int) -> List<Int> {
  var path: List<Int> = [thing]
  while @things[path[path.size - 1]].parent is some(parent) { path.push(parent) }
  path
}

// The loose piece that a thing is on, or none for the body.
pub fn Rig.piece(self, off: [Int], thing: Int) -> Int? {
  @outward(thing).first_where(outer => off.has(outer))
}

fn Rig.live_ties(self, off: [Int]) -> List<Tie> {
  @ties.filter(tie => @piece(off, tie.from) == @piece(off, tie.to))
}

pub fn Rig.can_see(self, off: [Int], thing: Int) -> Bool {
  path = @outward(thing)
  path[1..].all(outer => off.has(outer) or @things[outer].opens_in_place)
    and not @live_ties(off).any(tie => tie.verb == "covers" and path.has(tie.to))
}

// It's in view and hasn't come off, and nor has it left in an assembly that opens in place.
pub fn Rig.can_get_at(self, off: [Int], thing: Int) -> Bool {
  is_set_aside = @piece(off, thing) is some(piece) and @things[piece].opens_in_place
  @can_see(off, thing) and not off.has(thing) and not is_set_aside
}

// A tie may only be broken by taking away what covers, or the very screw that holds.
pub fn Rig.can_take(self, off: [Int], thing: Int) -> Bool {
  if off.has(thing) or not @can_see(off, thing) { return false }
  after = off + [thing]
  @live_ties(off).all(tie => {
    if @piece(after, tie.from) == @piece(after, tie.to) { return true }
    tie.from == thing or (tie.verb == "covers" and @piece(after, tie.from) == thing)
  })
}

// What could fall off this piece: all that's on it, and was held but no longer is. Of the steps
// that are done, those in `loosened` left their screws on.
pub fn Rig.loose_on(self, piece: Int?, done: [Int], loosened: [Int]) -> List<Int> {
  off = done.filter(thing => not loosened.has(thing))
  holding = @live_ties(off).filter(tie => tie.verb == "holds" and not done.has(tie.from))
  List.filled_by(@things.size, id => Int(id)).filter(thing => {
    @piece(off, thing) == piece
      and thing != piece
      and @ties.any(tie => tie.verb == "holds" and tie.to == thing)
      and not holding.any(tie => tie.to == thing)
  })
}

// Whether she could still make the other moves if these screws stayed on, but held nothing.
fn Rig.can_leave_in(self, moves: [Move], screws: Int) -> Bool {
  slack = Rig { ..self, ties: @ties.filter(tie => tie.from != screws or tie.verb != "holds") }
  var off = List<Int>()
  for move in moves {
    if move.is_stop {
      if not slack.can_see(off, move.thing) { return false }
    } else if move.thing != screws {
      if not slack.can_take(off, move.thing) { return false }
      off.push(move.thing)
    }
  }

  @taken.all(thing => off.has(thing))
}

pub fn Rig.loosened_in(self, moves: [Move]) -> List<Int> {
  removed_in(moves).filter(thing => @things[thing].loosens_in_place and @can_leave_in(moves, thing))
}

// The piece that she's holding for each move. A thing that has just come off still counts as on it.
pub fn Rig.pieces(self, moves: [Move]) -> List<Int?> {
  var pieces = List<Int?>(), off = List<Int>()
  for move in moves {
    pieces.push(@outward(move.thing)[1..].first_where(outer => off.has(outer)))
    if not move.is_stop { off.push(move.thing) }
  }

  pieces
}

fn Rig.can_make(self, done: [Move], move: Move) -> Bool {
  if done.last() is some(last) and not last.is_stop and @taken.has(last.thing) {
    return move == Move { ..last, is_stop: true }
  }

  off = removed_in(done)
  if move.is_stop {
    if not @named.has(move.thing) or @taken.has(move.thing) or done.has(move) { return false }
  } else if not @can_take(off, move.thing) {
    return false
  }

  if not @can_get_at(off, move.thing) { return false }

  // She never goes back to a piece that she's put aside.
  piece = @piece(off, move.thing)
  pieces = @pieces(done)
  not pieces.has(piece) or pieces[pieces.size - 1] == piece
}

fn Rig.is_done(self, moves: [Move]) -> Bool {
  @named.all(thing => moves.has(Move { thing, is_stop: true }))
}

// Counts the turns, or returns none if the moves can't be followed or don't do the job.
pub fn Rig.turns_for(self, moves: [Move]) -> Int? {
  for at, move in moves {
    if not @can_make(moves[..at], move) { return none }
  }

  if @is_done(moves) and @breaks_ties_as_asked(moves) { @turns(moves) } else { none }
}

// The rules that never cost a turn, which are on which assembly and which stop comes first.
fn Rig.breaks_ties_as_asked(self, moves: [Move]) -> Bool {
  pieces = @pieces(moves)
  for at in 1..moves.size {
    (before, move) = (moves[at - 1], moves[at])
    if pieces[at] != pieces[at - 1] {
      waiting = removed_in(moves[..at]).filter(thing => pieces[at..].has(thing))
      if pieces[at] != waiting.last() { return false }
    } else if [before, move].all(each => each.is_stop and not @taken.has(each.thing)) {
      is_same_side = @things[before.thing].side == @things[move.thing].side
      if is_same_side and before.thing > move.thing { return false }
    }
  }

  true
}

fn Rig.turns(self, moves: [Move]) -> Int {
  pieces = @pieces(moves)
  var turns = 0
  for at in 1..moves.size {
    is_same_side = @things[moves[at - 1].thing].side == @things[moves[at].thing].side
    if pieces[at - 1] == pieces[at] and not is_same_side { turns += 1 }
  }

  turns
}

// Maps each sorted set of removals that does the job to the fewest turns that it can be done in.
pub fn Rig.every_way(self) -> Map<List<Int>, Int> {
  choices = List.filled_by(@things.size, thing => Move { thing, is_stop: false })
    + @named.map(thing => Move { thing, is_stop: true })

  var ways = Map<List<Int>, Int>(), orders: List<List<Move>> = [[]]
  while not orders.is_empty() {
    // Of the orders that have the same moves and the same last one, only the best goes on.
    var best = Map<(List<Move>, Move), List<Move>>()
    for order in orders {
      if @is_done(order) {
        edit fewest = ways.get_or_insert(removed_in(order).sorted(), @turns(order))
        fewest = min(fewest, @turns(order))
        continue
      }

      for move in choices {
        if not @can_make(order, move) { continue }
        longer = order + [move]
        edit kept = best.get_or_insert((choices.filter(each => longer.has(each)), move), longer)
        if @turns(longer) < @turns(kept) { kept = longer }
      }
    }

    orders = best.values()
  }

  ways
}

// The assemblies that she has to go into, for a removal or for a named thing.
pub fn Rig.opened_by(self, off: [Int]) -> List<Int> {
  Set.of((off + @named).flat_map(thing => copy @outward(thing)[1..])).keys()
}
