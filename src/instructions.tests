// What a repairer should be told at each step, worked out from the model alone. The tests of the
// checklist and of the chart read these back from what's printed and drawn.
import ./model { Move, Rig, name_of, removed_in }

// What to do with the work before a step, and what she's warned of as she does it.
pub data Handling { is_turn: Bool, piece: Text, side: Text, warning: Text = "" }

// The note on an assembly that she's about to go into.
pub data Opening { assembly: Text, note: Text }

// A stop has no number.
pub data Instruction {
  handling: Handling?,
  openings: List<Opening> = [],
  number: Int?,
  label: Text,
  tray: Int? = none,
  remarks: Text = "",
}

pub fn Handling.read(sentence: Str) -> Handling {
  (action, some(rest)) = sentence.cut_text(" the ") else panic("no piece in {sentence}")
  (piece, some(side)) = rest.cut_text(" so that its ") else panic("no side in {sentence}")
  expect action is "Turn" | "Set down"
  Handling { is_turn: action == "Turn", piece, side: side.trim_suffix(" faces up") }
}

pub fn Handling.add_warning(edit self, line: Str) { @warning = "{@warning} {line}".trim() }

pub fn Instruction.add_remark(edit self, remark: Str) { @remarks = "{@remarks} {remark}".trim() }

pub fn moves_in(steps: [Instruction]) -> List<Move> {
  steps.map(step => {
    thing = step.label.cut_last('t').1?.to_int() else panic("no thing in {step.label}")
    Move { thing, is_stop: step.number is none }
  })
}

pub fn totals(rig: Rig, moves: [Move]) -> Text {
  turns = rig.turns_for(moves) else panic("{moves} can't be followed")
  order = removed_in(moves)
  screws = without(order, rig.loosened_in(moves))
    .sum(id => if rig.things[id].is_screw() { rig.things[id].count } else { 0 })
  "{Int(order.size).with_noun("step", "steps")}, {screws.with_noun("screw", "screws")}, "
    + turns.with_noun("turn", "turns")
}

fn without(things: [Int], others: [Int]) -> List<Int> {
  things.filter(thing => not others.has(thing))
}

pub fn taking_apart(rig: Rig, moves: [Move]) -> List<Instruction> {
  order = removed_in(moves)
  loosened = rig.loosened_in(moves)
  var steps = List<Instruction>(), lying: Handling? = none, done = 0
  for move in moves {
    if move.is_stop {
      var stop = stop_at(rig, order[..done], move.thing, edit lying)
      stop.warn_of_loose(rig, order[..done], loosened)
      steps.push(stop)
      continue
    }

    var step = step_at(rig, order, done, loosened, "Loosen", edit lying)
    step.warn_of_loose(rig, order[..done], loosened)
    step.remarks =
      (warnings(rig, order, move.thing) + [rig.things[move.thing].note]).join(" ").trim()
    steps.push(step)
    done += 1
  }

  for at, edit step in steps { step.openings = openings_for(rig, moves[..at], moves[at]) }
  steps
}

fn Instruction.warn_of_loose(edit self, rig: Rig, done: [Int], loosened: [Int]) {
  edit handling = @handling else return
  loose = rig.loose_on(handling.piece.trim_prefix("t").to_int(), done, loosened)
  if not loose.is_empty() { handling.add_warning("Loose, and may fall: {names(loose)}.") }
}

fn openings_for(rig: Rig, earlier: [Move], move: Move) -> List<Opening> {
  entered = rig.outward(move.thing)[1..].filter(outer => {
    rig.things[outer].opens_in_place
      and not earlier.any(each => rig.outward(each.thing)[1..].has(outer))
  })

  openings = entered.map(id => Opening { assembly: name_of(id), note: rig.things[id].note })
  openings.filter(opening => not opening.note.is_empty()).reversed()
}

// The harm: she does something in an assembly, of whatever kind, before she has read its note.
pub fn expect_forewarned(rig: Rig, steps: [Instruction]) {
  var seen = ""
  for at, move in moves_in(steps) {
    for opening in steps[at].openings { seen.add(opening.note) }
    for outer in rig.outward(move.thing)[1..] { expect seen.contains(rig.things[outer].note) }
    seen.add(steps[at].remarks)
  }
}

fn stop_at(rig: Rig, off: [Int], thing: Int, edit lying: Handling?) -> Instruction {
  // A thing that came off is already in her hand.
  if rig.taken.has(thing) {
    return Instruction { handling: none, number: none, label: "Removed: {label_of(rig, thing)}" }
  }

  Instruction {
    handling: handle(rig, off, thing, edit lying),
    number: none,
    label: "Reached: {label_of(rig, thing)}",
    remarks: rig.things[thing].note,
  }
}

pub fn putting_back(rig: Rig, moves: [Move]) -> List<Instruction> {
  order = removed_in(moves)
  loosened = rig.loosened_in(moves)
  var steps = List<Instruction>(), lying: Handling? = none, in_reach = rig.named.sorted()
  for at in reverse 0..order.size {
    var step = step_at(rig, order, at, loosened, "Tighten", edit lying)
    step.warn_of_loose(rig, order[..at + 1], loosened)
    hidden = in_reach.filter(thing => not rig.can_see(without(order[..at], loosened), thing))
    in_reach.retain(thing => not hidden.has(thing))
    if rig.named.size >= 2 and not hidden.is_empty() {
      step.add_remark("Check first, as this hides: {names(hidden)}.")
    }

    step.add_remark(rig.things[order[at]].note)
    steps.push(step)
  }

  steps
}

fn step_at(
  rig: Rig,
  order: [Int],
  at: Size,
  loosened: [Int],
  verb: Str,
  edit lying: Handling?,
) -> Instruction {
  thing = order[at]
  stays_in = loosened.has(thing)
  filled = without(order[..at], loosened).count(earlier => is_tiny(rig, earlier))
  Instruction {
    handling: handle(rig, order[..at], thing, edit lying),
    number: at + 1,
    label: if stays_in { "{verb} {label_of(rig, thing)}" } else { label_of(rig, thing) },
    tray: if is_tiny(rig, thing) and not stays_in { filled + 1 } else { none },
  }
}

fn is_tiny(rig: Rig, thing: Int) -> Bool { rig.things[thing].kind is "screw" | "screws" | "small" }

fn label_of(rig: Rig, thing: Int) -> Text {
  count = rig.things[thing].count
  if count > 1 { "{count} × {name_of(thing)}" } else { name_of(thing) }
}

// `lying` is how the work was last handled.
fn handle(rig: Rig, off: [Int], thing: Int, edit lying: Handling?) -> Handling? {
  piece = rig.piece(off, thing).map(outer => name_of(outer)) else "body"
  side = rig.things[thing].side
  if lying?.piece == piece and lying?.side == side { return none }
  lying = Handling { is_turn: lying?.piece == piece, piece, side }
  lying
}

pub fn is_lifted_whole(rig: Rig, order: [Int], thing: Int) -> Bool {
  rig.things[thing].kind == "assembly" and not rig.opened_by(order).has(thing)
}

fn warnings(rig: Rig, order: [Int], thing: Int) -> List<Text> {
  held = Set.of(rig.tied_to(thing, "holds")).keys()
  loose = held.filter(other => {
    not order.has(other)
      and not rig.ties.any(
        tie => tie.verb == "holds" and tie.to == other and not order.has(tie.from)
      )
  })

  var sentences = List<Text>()
  if not held.is_empty() { sentences.push("Holding: {names(held)}.") }
  if not loose.is_empty() {
    sentences.push("Stays on, but will be loose: {names(loose)}.")
  }

  if is_lifted_whole(rig, order, thing) {
    contents = List.filled_by(rig.things.size, id => Int(id)).filter(id => {
      rig.things[id].parent == thing and not rig.things[id].is_screw()
    })

    sentences.push("Lift out whole{if contents.is_empty() { "" } else { ": " }}{names(contents)}.")
  } else if rig.things[thing].opens_in_place {
    sentences.push("Lift out what's left of it.")
  } else if rig.things[thing].kind == "assembly" {
    sentences.push("Lift out, to open on the bench.")
  }

  sentences
}

fn names(things: [Int]) -> Text { things.map(thing => name_of(thing)).join(", ") }
