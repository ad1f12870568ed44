// Makes random cameras for the model, with everything that the notes can say.
import random { Rng }
import ./model { Rig, Thing, Tie }

const kinds: List<Text> = ["part", "part", "small", "assembly", "assembly"]
const sides: List<Text> = ["top", "front", "back", "bottom", "left", "right"]

// Has at most nine entries, so that every way of doing the job can be tried.
pub fn small(seed: Int) -> Rig {
  var rng = random.new(seed)
  size = rng.between(3, 7)
  target = rng.below(size)
  var rig = Rig { things: [], ties: [] }
  rig.name(target, is_taken: rng.chance(0.5))
  for id in 0..size {
    kind = if id == 0 { "assembly" } else { pick(edit rng, kinds) }
    outer = rng.below(id + 1)
    is_inside = outer < id and rig.things[outer].kind == "assembly"
    rig.add_part(edit rng, kind, if is_inside { outer } else { none }, sides[..3])
  }

  for _ in 0..2 {
    held = List.filled_by(rng.between(1, 3), _ => rng.below(size))
    rig.add_screws(edit rng, held, sides[..3])
  }

  // Ties mostly point toward the target, so that jobs are long and deadlocks aren't too common.
  var needed: List<Int> = [target]
  for _ in 0..rng.below(10) {
    from = rng.below(rig.things.size)
    to = if rng.chance(0.8) { pick(edit rng, needed) } else { rng.below(rig.things.size) }
    if needed.has(from) and rng.chance(0.8) { continue }
    if rig.add_tie(edit rng, from, to) { needed.push(from) }
  }

  rig.shuffled(edit rng)
}

// Has up to 60 entries, and assemblies that nest deeply.
pub fn large(seed: Int) -> Rig {
  var rng = random.new(seed)
  size = rng.between(12, 40)
  target = size - 1 - rng.below(5)
  var rig = Rig { things: [], ties: [] }
  rig.name(target, is_taken: rng.chance(0.5))
  var open = List<Int>()
  for id in 0..size {
    if rng.chance(0.15) { _ = open.pop() }
    rig.add_part(edit rng, pick(edit rng, kinds), open.last(), sides)
    if rig.things[id].kind == "assembly" and rng.chance(0.6) { open.push(id) }
  }

  // If a thing only blocks later ones, they can all come off in the order they were made.
  var needed: List<Int> = [target]
  for from in reverse 0..target {
    if rng.chance(0.8) and rig.add_tie(edit rng, from, pick(edit rng, needed)) { needed.push(from) }
  }

  for _ in 0..size / 2 {
    held = List.filled_by(rng.between(1, 2), _ => pick(edit rng, needed))
    rig.add_screws(edit rng, held, sides)
  }

  // A few ties point the other way, and may force an assembly open or stop the job.
  for _ in 0..rng.below(3) {
    _ = rig.add_tie(edit rng, rng.below(rig.things.size), rng.below(rig.things.size))
  }

  rig.shuffled(edit rng)
}

// Has only plain parts, which all have to come off and can do so in many orders.
pub fn tangle(seed: Int) -> Rig {
  var rng = random.new(seed)
  var rig = Rig { things: [], ties: [], named: [0] }
  choices = sides[..rng.between(3, 6)]
  for from in 0..15 {
    rig.add_part(edit rng, "part", none, choices)
    if from == 0 { continue }
    for _ in 0..rng.between(1, 2) {
      rig.ties.push(Tie { verb: "covers", from, to: rng.below(from) })
    }
  }

  rig
}

// Has ten entries. Its assemblies hide their own and each other's screws, so that there's often a
// choice of which to open and which to lift out.
pub fn knot(seed: Int) -> Rig {
  var rng = random.new(seed)
  target = 7
  var rig = Rig { things: [], ties: [] }
  rig.name(target, is_taken: rng.chance(0.2))
  for id in 0..3 {
    rig.add_part(
      edit rng,
      "assembly",
      if id > 0 and rng.chance(0.4) { id - 1 } else { none },
      sides[..2],
    )
    rig.things[id].opens_in_place = rng.chance(0.95)
  }

  for _ in 3..7 { rig.add_part(edit rng, "part", rng.below(3), sides[..2]) }
  rig.add_part(edit rng, "part", if rng.chance(0.5) { rng.below(3) } else { none }, sides[..2])
  for _ in 0..rng.between(1, 2) { _ = rig.add_tie(edit rng, rng.below(7), target) }

  spared = rng.below(3)
  for assembly in 0..3 {
    if assembly == spared { continue }
    rig.add_screws(edit rng, [assembly], sides[..2])
    for _ in 0..rng.between(1, 2) {
      _ = rig.add_tie(edit rng, rng.between(3, 6), rig.things.size - 1)
    }
  }

  rig.shuffled(edit rng)
}

// Small cameras have the oddest shapes, and large ones have the longest jobs.
pub fn assorted(count: Size) -> List<Rig> {
  List.filled_by(count, seed => if seed % 4 == 0 { large(seed) } else { small(seed) })
}

// The same camera, with one to `most` more of its things named.
pub fn with_more_named(take rig: Rig, seed: Int, most: Int) -> Rig {
  var rng = random.new(seed + 1_000_000)
  var others = List.filled_by(rig.things.size, id => Int(id)).filter(id => not rig.named.has(id))
  rng.shuffle(edit others)
  for thing in others.first_items(rng.between(1, most)) {
    rig.name(thing, is_taken: rng.chance(0.3))
  }

  rig
}

// The same camera, with most of its screws marked "loosens in place".
pub fn with_grub_screws(take rig: Rig, seed: Int) -> Rig {
  var rng = random.new(seed + 2_000_000)
  for edit thing in rig.things {
    thing.loosens_in_place = thing.is_screw() and rng.chance(0.75)
  }

  rig
}

// The same camera, where screws that are inside an assembly also cover a named thing.
pub fn with_screws_in_the_way(take rig: Rig, seed: Int) -> Rig {
  var rng = random.new(seed + 3_000_000)
  for id in 0..rig.things.size {
    if rig.things[id].is_screw() and rig.things[id].parent is not none {
      _ = rig.add_tie(edit rng, id, pick(edit rng, rig.named))
    }
  }

  rig
}

fn Rig.name(edit self, thing: Int, is_taken: Bool) {
  @named.push(thing)
  if is_taken { @taken.push(thing) }
}

fn pick<T: Copy>(edit rng: Rng, choices: [T]) -> T { choices[rng.below(choices.size)] }

// Some notes are long enough to wrap in the chart.
fn note_for(id: Int) -> Text {
  if id % 3 == 0 { "" } else { "Mind no. {id}{", and go gently".repeat(id % 10)}." }
}

fn Rig.add_part(edit self, edit rng: Rng, kind: Str, parent: Int?, choices: [Text]) {
  inherited: Text? = if parent is some(outer) and rng.chance(0.4) {
    @things[outer].side
  } else {
    none
  }

  @things.push(Thing {
    kind,
    side: inherited else pick(edit rng, choices),
    inherits_side: inherited is not none,
    parent,
    opens_in_place: kind == "assembly" and rng.chance(0.6),
    count: if kind == "small" { rng.between(1, 3) } else { 1 },
    note: note_for(@things.size),
  })
}

fn Rig.add_screws(edit self, edit rng: Rng, held: [Int], choices: [Text]) {
  for to in held { @ties.push(Tie { verb: "holds", from: @things.size, to }) }
  parent = @outward(held[0])[1..]
    .first_where(outer => { held.all(thing => @outward(thing)[1..].has(outer)) })

  is_set = rng.chance(0.6)
  inherits_side = rng.chance(0.3)
  @things.push(Thing {
    kind: if is_set { "screws" } else { "screw" },
    side: if inherits_side { @things[held[0]].side } else { pick(edit rng, choices) },
    inherits_side,
    parent,
    count: if is_set { rng.between(1, 8) } else { 1 },
    note: note_for(@things.size),
  })
}

// Has one thing cover the other, or hold it as a ring or a clip would. Returns false if one is
// inside the other.
fn Rig.add_tie(edit self, edit rng: Rng, from: Int, to: Int) -> Bool {
  if @outward(from).has(to) or @outward(to).has(from) { return false }

  blocker = @things[from]
  is_in_reach = blocker.parent is none or @outward(to).any(outer => outer == blocker.parent)
  odds = if blocker.kind == "small" { 0.8 } else { 0.4 }
  holds = is_in_reach and not blocker.is_screw() and rng.chance(odds)
  @ties.push(Tie { verb: if holds { "holds" } else { "covers" }, from, to })
  true
}

// The same camera with its entries in another order, so that an assembly may follow its contents.
fn Rig.shuffled(self, edit rng: Rng) -> Rig {
  var new_ids = List.filled_by(@things.size, id => Int(id))
  rng.shuffle(edit new_ids)

  var things = copy @things
  for id, thing in @things {
    things[new_ids[id]] = Thing { ..thing, parent: thing.parent.map(outer => new_ids[outer]) }
  }

  ties = @ties.map(tie => Tie { ..tie, from: new_ids[tie.from], to: new_ids[tie.to] })
  Rig { things, ties, named: @named.map(id => new_ids[id]), taken: @taken.map(id => new_ids[id]) }
}
