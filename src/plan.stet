// Puts a whole job together: the steps, the stops, the tray and the way back.
import ./camera { Camera, Id, Job, Link, Pose, Stop, is_turn }
import ./hiding { hidden_by, is_in_view, loosened_screws_hide_nothing }
import ./loosening { can_stay_in }
import ./necessity { has_no_spare_opening, has_no_spare_removal, opens, same_removals_do_as_well }
import ./ordering
import ./safety { has_good_stops, is_safe }
import ./selection
import ./steps { Step, each_counts_once, goes_in_tray, is_stored, loosened_in, with_tray }

pub type Plan {
  pub readonly camera: Camera,
  pub readonly job: Job,
  pub readonly steps: List<Step>,
  pub readonly order: List<Id>,  // Each step's item, including screws that are only loosened.
  pub readonly stops: List<Stop>,
  pub readonly tray: List<Id>,  // What's in each compartment.
  pub readonly reassembly: List<Step>,
  pub readonly hidden: List<List<Id>>,  // By step, the named parts that putting it back hides.
  pub readonly has_fewest_turns: Bool,
}
  claim @order == @steps.map(step => step.item)
  claim every at, step in @steps { step.number == at + 1 }
  claim is_safe(@camera, @job, @order)
  claim has_good_stops(@camera, @job, @order, @stops)
  claim has_no_spare_opening(@camera, @job, @order)
  claim has_no_spare_removal(@camera, @job, @order)
  claim every step in @steps {
    step.is_loosened == can_stay_in(@camera, @job, @order, @stops, step.item)
  }
  claim every step in @steps { is_stored(@camera, @tray, step) }
  claim @reassembly == @steps.reversed()
  claim @hidden.size == @steps.size and every at, parts in @hidden {
    parts == hidden_by(@camera, @job, @order, loosened_in(@steps), at + 1)
  }

  // The harms: a screw that's lost, counted twice, put back twice or left over at the end.
  claim every step in @steps {
    @tray.count(item => item == step.item) == if goes_in_tray(@camera, step) { 1 } else { 0 }
  }
  claim every step in @steps { @reassembly.count(back => back.item == step.item) == 1 }
  claim every item in @tray {
    any back in @reassembly { back.item == item }
  }

  // Or one that's left slack, or is tightened twice or without having been loosened.
  claim every step in @steps {
    @reassembly.count(back => back.item == step.item and back.is_loosened)
      == if step.is_loosened { 1 } else { 0 }
  }

  // Or a step or a stop at something that a loosened screw still covers.
  claim every at, step in @steps {
    is_in_view(@camera, @order[..at], loosened_in(@steps), step.item)
  }
  claim every stop in @stops {
    stop.steps_done <= @steps.size
      and is_in_view(@camera, @order[..stop.steps_done], loosened_in(@steps), stop.target.item)
  }

pub fn make(take camera: Camera, job: Job) -> Plan {
  claim if succeeds { result.camera == old camera and result.job == job }

  // A job is only refused if it can't be done.
  claim if fails {
    every other: List<Id> { not is_safe(old camera, job, other) }
  }

  tasks = selection.choose(camera, job)
  arranged = ordering.arrange(camera, job, tasks, ordering.search_width(job, tasks))
  (order, stops) = (arranged.removals, arranged.stops)
  if not safety.check(camera, job, order) { panic("the planner chose an unsafe order") }
  if not safety.check_stops(camera, job, order, stops) { panic("the planner misplaced a stop") }

  proof same_removals_do_as_well(camera, job, selection.removals_in(tasks), order)

  (steps, tray) = with_tray(camera, job, order, stops)
  proof each_counts_once(camera, job, order, steps, tray)
  proof loosened_screws_hide_nothing(camera, job, order, stops, steps)
  loosened = steps.filter(step => step.is_loosened).map(step => step.item)
  prove loosened == loosened_in(steps)
  hidden = hiding.by_step(camera, job, order, loosened)
  Plan {
    camera,
    job,
    steps,
    order,
    stops,
    tray,
    reassembly: steps.reversed(),
    hidden,
    has_fewest_turns: arranged.has_fewest_turns,
  }
}

// The stops that come after just this many steps, in order.
pub fn Plan.stops_after(self, steps_done: Int) -> List<Stop> {
  @stops.filter(stop => stop.steps_done == steps_done)
}

// Includes the turns that only bring a target into view.
pub fn Plan.turn_count(self) -> Int {
  var poses = List<Pose>()
  for done in 0..=@steps.size {
    for stop in @stops_after(done) { poses.push(@camera.pose_for(stop.target.item)) }
    if @steps.get(done) is some(step) { poses.push(@camera.pose_for(step.item)) }
  }

  var turns = 0
  for at in 1..poses.size {
    if is_turn(poses[at - 1], poses[at]) { turns += 1 }
  }

  turns
}

// Whether this is an assembly that has neither a target nor any removal inside it.
pub fn Plan.stays_whole(self, id: Id) -> Bool {
  // What she's told is whole is just what the rule about openings counts as whole.
  claim result
    == (@camera.items.get(id) is some(item)
      and item.kind is :assembly
      and not opens(@camera, @job, @order, id))

  @camera.items[id].kind is :assembly
    and not @job.has_target_in(@camera, id)
    and not @steps.any(step => @camera.items[step.item].within.has(id))
}

// Whether an item stays on though all of its fasteners come off, as when it shares its screws.
pub fn Plan.leaves_loose(self, id: Id) -> Bool {
  fasteners = @camera.links.filter(link => link.blocked == id and link.relation is :holds)
  not fasteners.is_empty()
    and not @order.has(id)
    and fasteners.all(link => @order.has(link.blocker))
}

// What's on the piece with none of its fasteners holding, once this many steps are done. It's in
// the order of the notes. The piece is an assembly that's been lifted out, or none for the body.
pub fn Plan.loose_on(self, piece: Id?, steps_done: Size) -> List<Id> {
  claim every id: Id {
    result.has(id) == is_loose_on(@camera, @steps[..steps_done], piece, id)
  }

  claim every at in 1..result.size { result[at - 1] < result[at] }

  items = @camera.items
  done = @steps[..steps_done]
  var is_done = List.filled(items.size, false), is_off = List.filled(items.size, false)
  for at, step in done {
    invariant every id, flag in is_done { flag == done[..at].any(each => each.item == id) }
    invariant every id, flag in is_off { flag == has_come_off(done[..at], id) }

    is_done[step.item] = true
    if not step.is_loosened { is_off[step.item] = true }
  }

  var has_fasteners = List.filled(items.size, false), is_held = List.filled(items.size, false)
  for at, link in @camera.links {
    invariant every id, flag in has_fasteners { flag == is_fastened(@camera.links[..at], [], id) }
    invariant every id, flag in is_held { flag == is_fastened(@camera.links[..at], done, id) }

    if link.relation is not :holds { continue }
    has_fasteners[link.blocked] = true
    if not is_done[link.blocker] { is_held[link.blocked] = true }
  }

  var loose = List<Id>()
  for id, item in items {
    invariant every other: Id {
      loose.has(other) == (other < id and is_loose_on(@camera, done, piece, other))
    }

    if not has_fasteners[id] or is_held[id] or is_off[id] { continue }
    if item.within.first_where(assembly => is_off[assembly]) == piece { loose.push(id) }
  }

  loose
}

// It was fastened on the whole camera, and no longer is. It's on the nearest assembly around it
// that has come off, or else on the body.
spec fn is_loose_on(camera: Camera, done: [Step], piece: Id?, id: Int) -> Bool {
  item = camera.items.get(id) else return false
  is_fastened(camera.links, [], id)
    and not is_fastened(camera.links, done, id)
    and not has_come_off(done, id)
    and item.within.first_where(assembly => has_come_off(done, assembly)) == piece
}

spec fn is_fastened(links: [Link], done: [Step], id: Int) -> Bool {
  any link in links {
    link.relation is :holds
      and link.blocked == id
      and not done.any(step => step.item == link.blocker)
  }
}

spec fn has_come_off(done: [Step], id: Int) -> Bool {
  any step in done { step.item == id and not step.is_loosened }
}
