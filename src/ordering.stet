// Orders the tasks so that the work is turned over as seldom as possible.
//
// It never costs a turn to do all that can be done in one pose before moving on, so the only choice
// is which pose comes next, and a breadth-first search tries each. The search runs backward from
// the target, which leaves each screw in for as long as it can.
import ./camera { Camera, Id, Pose }
import ./necessity { is_among }
import ./selection { Task, removals_in }

// `has_fewest_turns` is false if the search had to skip some orders, one of which may be better.
pub data Order { removals: List<Id>, has_fewest_turns: Bool }

// The end of an order. Its numbers are positions in the list of tasks.
type Ending {
  placed: List<Size>,              // Last task first.
  unplaced_dependents: List<Int>,  // By task.
  ready: List<Size>,               // The tasks that could go just before the placed ones.
}

// The problem is NP-hard, so the search keeps only this many endings at each turn. That holds it
// to a few seconds, as an ending's size and the number of turns both grow with the tasks.
pub fn search_width(task_count: Size) -> Size {
  (400_000_000 / max(task_count * task_count, 1)).clamp(4, 10_000)
}

pub fn arrange(camera: Camera, tasks: [Task], width: Size) -> Order {
  require not tasks.is_empty(), width >= 1
  claim is_among(result.removals, removals_in(tasks))

  poses = tasks.map(task => camera.pose_for(task.item))
  var endings: List<Ending> = [Ending.new(tasks)], has_fewest_turns = true
  loop {
    // An ending is known by its ready tasks, since what's left is just those and what they need.
    var longer = List<Ending>(), seen = Set<List<Size>>()
    for ending in endings {
      for pose in Set.of(ending.ready.map(task => poses[task])) {
        next = ending.with_run(tasks, poses, pose)
        if next.ready.is_empty() {
          return Order { removals: next.removals(tasks), has_fewest_turns }
        }

        if seen.add(next.ready.sorted()) { longer.push(next) }
      }
    }

    if longer.size > width {
      longer.sort_by(ending => -ending.placed.size)
      longer.truncate(width)
      has_fewest_turns = false
    }

    endings = longer
  }
}

fn Ending.new(tasks: [Task]) -> Ending {
  var unplaced_dependents = List.filled(tasks.size, 0)
  for task in tasks {
    for earlier in task.after { unplaced_dependents[earlier] += 1 }
  }

  Ending { placed: [], unplaced_dependents, ready: [tasks.size - 1] }
}

// Places every task that can be done in this pose. Going depth first keeps a part's screws beside
// it.
fn Ending.with_run(self, tasks: [Task], poses: [Pose], pose: Pose) -> Ending {
  var next = Ending { ..self, ready: @ready.filter(task => poses[task] != pose) }
  var stack = @ready.filter(task => poses[task] == pose)
  while stack.pop() is some(task) {
    next.placed.push(task)
    for earlier in tasks[task].after {
      next.unplaced_dependents[earlier] -= 1
      if next.unplaced_dependents[earlier] > 0 { continue }
      if poses[earlier] == pose { stack.push(earlier) } else { next.ready.push(earlier) }
    }
  }

  next
}

// The last task is arriving at the target, which isn't a removal.
fn Ending.removals(self, tasks: [Task]) -> List<Id> {
  claim is_among(result, removals_in(tasks))

  @placed.reversed().filter(task => task != tasks.size - 1).map(task => tasks[task].item)
}
