// Walks through a plan as the repairer does, there or back. The checklist and the chart both show
// this walk, so they can't disagree on what comes when.
import ./camera { Camera, Id, Pose, Stop, is_turn }
import ./plan { Plan }
import ./steps { Step }

// She takes the camera apart, and then puts it back.
pub type Direction = apart | back

pub type Move = step(Step) | stop(Stop)

// She turns the work over, or sets a piece down.
pub data Handling {
  pose: Pose,
  turn: Int?,  // Turns are numbered from 1, and a setting down has no number.
  steps_done: Size,
}

// A move, and what she does just before it.
pub data Stage {
  handling: Handling?,  // None if the work is already lying the right way.
  entered: List<Id>,    // The assemblies that she goes into for the first time, outermost first.
  move: Move,
}

pub fn stages(plan: Plan, direction: Direction) -> List<Stage> {
  claim are_moves_of(plan, direction, result.map(stage => stage.move))
  claim if direction is :apart { enters_before_working(plan.camera, result) }

  moves = match direction {
    :apart => steps_and_stops(plan)
    :back => plan.reassembly.map(step => Move.step(step))
  }

  prove are_moves_of(plan, direction, moves)
  var walked = List<Stage>(), bench = Bench {}, opened = Set<Id>()
  for at, move in moves {
    invariant walked.map(stage => stage.move) == moves[..at]
    invariant every id in opened {
      any stage in walked { stage.entered.has(id) }
    }

    invariant if direction is :apart { enters_before_working(plan.camera, walked) }

    handling = bench.handle(plan.camera.pose_for(move.item()), move.steps_done_before(direction))
    entered = match direction {
      :apart => enter_around(plan.camera, move.item(), edit opened)
      :back => List<Id>()
    }

    walked.push(Stage { handling, entered, move })
  }

  walked
}

// The turns on the way there, including those that only bring a named part into view.
pub fn turn_count(plan: Plan) -> Int {
  stages(plan, :apart).count(stage => stage.handling is some(found) and found.turn is not none)
}

pub fn Move.item(self) -> Id {
  match self {
    :step(step) => step.item
    :stop(stop) => stop.target.item
  }
}

// On the way back, the step that she's about to undo still counts as done.
fn Move.steps_done_before(self, direction: Direction) -> Size {
  match self {
    :step(step) => if direction is :apart { step.number - 1 } else { step.number }
    :stop(stop) => stop.steps_done
  }
}

fn steps_and_stops(plan: Plan) -> List<Move> {
  claim are_moves_of(plan, :apart, result)

  var moves = List<Move>()
  for at, step in plan.steps {
    invariant steps_in(moves) == plan.steps[..at]
    invariant every stop in plan.stops { stop.steps_done >= at or moves.has(:stop(stop)) }

    moves.append(stops_after(plan, steps_done: at))
    moves.push(:step(step))
  }

  moves.append(stops_after(plan, steps_done: plan.steps.size))
  moves
}

fn stops_after(plan: Plan, steps_done: Size) -> List<Move> {
  claim steps_in(result).is_empty()
  claim every stop in plan.stops { stop.steps_done != steps_done or result.has(:stop(stop)) }

  plan.stops.filter(stop => stop.steps_done == steps_done).map(stop => Move.stop(stop))
}

// How the work lies now, and how often it has been turned.
type Bench { pose: Pose? = none, turns: Int = 0 }

fn Bench.handle(edit self, pose: Pose, steps_done: Size) -> Handling? {
  if @pose == pose { return none }
  is_turned = @pose is some(previous) and is_turn(previous, pose)
  if is_turned { @turns += 1 }
  @pose = pose
  Handling { pose, turn: if is_turned { @turns } else { none }, steps_done }
}

// Returns the assemblies around the item that weren't yet among those opened.
fn enter_around(camera: Camera, item: Id, edit opened: Set<Id>) -> List<Id> {
  claim every id in opened { (old opened).has(id) or result.has(id) }
  claim camera.items.get(item) is some(found) and every id in found.within { opened.has(id) }

  var entered = List<Id>()
  for assembly in reverse camera.items[item].within {
    if opened.add(assembly) { entered.push(assembly) }
  }

  entered
}

// The moves have just the plan's steps, in order, and on the way there they have every stop.
pub spec fn are_moves_of(plan: Plan, direction: Direction, moves: [Move]) -> Bool {
  match direction {
    :apart => steps_in(moves) == plan.steps and every stop in plan.stops { moves.has(:stop(stop)) }
    :back => steps_in(moves) == plan.reassembly
  }
}

pub spec fn steps_in(moves: [Move]) -> [Step] {
  moves.filter_map(move => if move is :step(step) { some(step) } else { none })
}

// By the time of each move, she has entered every assembly around its item.
pub spec fn enters_before_working(camera: Camera, walked: [Stage]) -> Bool {
  every at, stage in walked {
    camera.items.get(stage.move.item()) is some(item) and every assembly in item.within {
      any earlier in walked[..at + 1] { earlier.entered.has(assembly) }
    }
  }
}
