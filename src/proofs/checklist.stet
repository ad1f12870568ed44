// Why writing out each stage of the walk gives a complete checklist.
part of checklist

spec fn shows_all(text: [u8], camera: Camera, stages: [Stage], direction: Direction) -> Bool {
  every stage in stages {
    shows(text, camera, stage.move, direction)
      and every id in stage.entered { has_note(text, camera, id) }
  }
}

// The notes around the move's item were given at its own stage or an earlier one.
proof fn line_is_shown(
  before: [u8],
  after: [u8],
  camera: Camera,
  stages: [Stage],
  at: Size,
  direction: Direction,
) {
  require at < stages.size, if direction is :apart { enters_before_working(camera, stages) }
  require every stage in stages[..at + 1] {
    every id in stage.entered { has_note(before, camera, id) }
  }

  require line_for(camera, stages[at].move, direction) is some(added) and after == before + added
  claim shows(after, camera, stages[at].move, direction)

  // The prover finds this by itself, but only after a long search.
  if direction is :apart and line_for(camera, stages[at].move, direction) is some(added) {
    line_follows_notes(before, camera, stages[at].move.item(), added)
  }
}

proof fn line_follows_notes(earlier: [u8], camera: Camera, item: Id, added: [u8]) {
  require has_notes_around(earlier, camera, item)
  claim has_notes_before(earlier + added, camera, item, added)
}

proof fn steps_are_shown(text: [u8], plan: Plan, stages: [Stage], direction: Direction) {
  require are_moves_of(plan, direction, stages.map(stage => stage.move))
  require shows_all(text, plan.camera, stages, direction)
  claim every step in plan.steps { shows(text, plan.camera, :step(step), direction) }

  moves = stages.map(stage => stage.move)
  prove every step in plan.steps { walk.steps_in(moves).has(step) }
  prove every step in walk.steps_in(moves) { moves.has(:step(step)) }
  prove every move in moves { shows(text, plan.camera, move, direction) }
}
