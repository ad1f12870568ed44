// Orders the tasks so that the work is turned over as seldom as possible.
//
// It never costs a turn to do all that can be done in one pose before moving on, so the only choice
// is which pose comes next, and a breadth-first search tries each. The search runs backward from
// the end, which leaves each screw in for as long as it can.
//
// The body and each assembly on the bench are set down just once, so each has its own best order.
import ./camera { Camera, Id, Job, Pose, Stop, Target }
import ./necessity { is_among }
import ./selection { Task, removals_in }

// `removals` includes the screws that will turn out only to need loosening.
// `has_fewest_turns` is false if the search had to skip some orders, one of which may be better.
pub data Order { removals: List<Id>, stops: List<Stop>, has_fewest_turns: Bool }

// The end of an order. Its numbers are positions in the list of tasks.
type Ending {
  placed: List<Size>,              // Last task first.
  unplaced_dependents: List<Int>,  // By task.
  ready: List<Size>,               // The tasks that could go just before the placed ones.
}

// The problem is NP-hard, so the search keeps only this many endings at each turn. That holds it
// to a few seconds, as an ending's size and the number of turns both grow with the steps and stops.
pub fn search_width(job: Job, tasks: [Task]) -> Size {
  count = tasks.count(task => not task.is_stop) + job.targets.size
  (400_000_000 / max(count * count, 1)).clamp(4, 10_000)
}

pub fn arrange(camera: Camera, job: Job, tasks: [Task], width: Size) -> Order {
  require width >= 1
  claim is_among(result.removals, removals_in(tasks))

  var found = List<Size>(), has_fewest_turns = true
  for group in groups_to_search(camera, job, tasks) {
    (order, is_best) = search(camera, among(tasks, group), width)
    found.extend(order.map(at => group[at]))
    if not is_best { has_fewest_turns = false }
  }

  var removals = List<Id>(), stops = List<Stop>()
  for at in with_stops_sorted(camera, tasks, piece_by_piece(camera, tasks, found)) {
    task = tasks[at]
    if not task.is_stop { removals.push(task.item) }
    if task.is_stop or job.takes(task.item) {
      target = Target { item: task.item, is_taken: not task.is_stop }
      stops.push(Stop { target, steps_done: removals.size })
    }
  }

  Order { removals, stops, has_fewest_turns }
}

// Returns the positions of the tasks on each piece. A job of one part is searched whole: its pieces
// can only come in one order, and splitting it would change what a search that's cut short finds.
fn groups_to_search(camera: Camera, job: Job, tasks: [Task]) -> List<List<Size>> {
  positions = List.filled_by(tasks.size, at => Size(at))
  if not job.has_several_parts() { return [positions] }
  positions.group_by(at => camera.pose_for(tasks[at].item).piece).values()
}

// Returns the tasks at these positions, numbered afresh. Any other task that they wait for is on a
// piece that theirs was lifted from, and so is finished before theirs is set down.
fn among(tasks: [Task], group: [Size]) -> List<Task> {
  var renumbered = Map<Size, Size>()
  for at, position in group { renumbered[position] = at }

  group.map(position => {
    task = tasks[position]
    Task { ..task, after: task.after.filter_map(earlier => renumbered.get(earlier)) }
  })
}

// Puts the body's tasks first. Of the assemblies then waiting, the one lifted out last goes next.
fn piece_by_piece(camera: Camera, tasks: [Task], found: [Size]) -> List<Size> {
  by_piece = found.group_by(at => camera.pose_for(tasks[at].item).piece)
  var order = List<Size>(), waiting: List<Id?> = [none]
  while waiting.pop() is some(piece) {
    for at in by_piece[piece] {
      order.push(at)
      if not tasks[at].is_stop and by_piece.has(tasks[at].item) { waiting.push(tasks[at].item) }
    }
  }

  order
}

// Stops with nothing to do between them go in the order of the notes.
fn with_stops_sorted(camera: Camera, tasks: [Task], order: [Size]) -> List<Size> {
  runs = order.chunks_by(at => (tasks[at].is_stop, camera.pose_for(tasks[at].item)))
  runs.flat_map(run => {
    if tasks[run[0]].is_stop { run.sorted_by(at => tasks[at].item) } else { copy run }
  })
}

// Returns the tasks' positions in the best order found, and whether it's sure to be the best.
fn search(camera: Camera, tasks: [Task], width: Size) -> (List<Size>, Bool) {
  require not tasks.is_empty()

  poses = tasks.map(task => camera.pose_for(task.item))
  var endings: List<Ending> = [Ending.new(tasks)], has_fewest_turns = true
  loop {
    // An ending is known by its ready tasks, since what's left is just those and what they need.
    var longer = List<Ending>(), seen = Set<List<Size>>()
    for ending in endings {
      for pose in Set.of(ending.ready.map(task => poses[task])) {
        next = ending.with_run(tasks, poses, pose)
        if next.ready.is_empty() { return (next.placed.reversed(), has_fewest_turns) }
        if seen.add(next.ready.sorted()) { longer.push(next) }
      }
    }

    if longer.size > width {
      longer.sort_by(ending => -ending.placed.size)
      longer.truncate(width)
      has_fewest_turns = false
    }

    endings = longer
  }
}

fn Ending.new(tasks: [Task]) -> Ending {
  var unplaced_dependents = List.filled(tasks.size, 0)
  for task in tasks {
    for earlier in task.after { unplaced_dependents[earlier] += 1 }
  }

  positions = List.filled_by(tasks.size, task => Size(task))
  ready = positions.filter(task => unplaced_dependents[task] == 0)
  Ending { placed: [], unplaced_dependents, ready }
}

// Places every task that can be done in this pose. Going depth first keeps a part's screws beside
// it.
fn Ending.with_run(self, tasks: [Task], poses: [Pose], pose: Pose) -> Ending {
  var next = Ending { ..self, ready: @ready.filter(task => poses[task] != pose) }
  var stack = @ready.filter(task => poses[task] == pose)
  while stack.pop() is some(task) {
    next.placed.push(task)
    for earlier in tasks[task].after {
      next.unplaced_dependents[earlier] -= 1
      if next.unplaced_dependents[earlier] > 0 { continue }
      if poses[earlier] == pose { stack.push(earlier) } else { next.ready.push(earlier) }
    }
  }

  next
}
