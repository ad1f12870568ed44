// Puts a whole job together: the steps, the stops, the tray and the way back.
import ./camera { Camera, Id, Job, Stop }
import ./hiding { hidden_by, is_in_view, loosened_screws_hide_nothing }
import ./loosening { can_stay_in }
import ./necessity { has_no_spare_opening, has_no_spare_removal, same_removals_do_as_well }
import ./ordering
import ./safety { has_good_stops, is_safe }
import ./selection
import ./steps { Step, each_counts_once, goes_in_tray, is_stored, loosened_in, with_tray }

pub type Plan {
  pub readonly camera: Camera,
  pub readonly job: Job,
  pub readonly steps: List<Step>,
  pub readonly order: List<Id>,  // Each step's item, including screws that are only loosened.
  pub readonly stops: List<Stop>,
  pub readonly tray: List<Id>,  // What's in each compartment.
  pub readonly reassembly: List<Step>,
  pub readonly hidden: List<List<Id>>,  // By step, the named parts that putting it back hides.
  pub readonly has_fewest_turns: Bool,
}
  claim @order == @steps.map(step => step.item)
  claim every at, step in @steps { step.number == at + 1 }
  claim is_safe(@camera, @job, @order)
  claim has_good_stops(@camera, @job, @order, @stops)
  claim has_no_spare_opening(@camera, @job, @order)
  claim has_no_spare_removal(@camera, @job, @order)
  claim every step in @steps {
    step.is_loosened == can_stay_in(@camera, @job, @order, @stops, step.item)
  }
  claim every step in @steps { is_stored(@camera, @tray, step) }
  claim @reassembly == @steps.reversed()
  claim @hidden.size == @steps.size and every at, parts in @hidden {
    parts == hidden_by(@camera, @job, @order, loosened_in(@steps), at + 1)
  }

  // The harms: a screw that's lost, counted twice, put back twice or left over at the end.
  claim every step in @steps {
    @tray.count(item => item == step.item) == if goes_in_tray(@camera, step) { 1 } else { 0 }
  }
  claim every step in @steps { @reassembly.count(back => back.item == step.item) == 1 }
  claim every item in @tray {
    any back in @reassembly { back.item == item }
  }

  // Or one that's left slack, or is tightened twice or without having been loosened.
  claim every step in @steps {
    @reassembly.count(back => back.item == step.item and back.is_loosened)
      == if step.is_loosened { 1 } else { 0 }
  }

  // Or a step or a stop at something that a loosened screw still covers.
  claim every at, step in @steps {
    is_in_view(@camera, @order[..at], loosened_in(@steps), step.item)
  }
  claim every stop in @stops {
    stop.steps_done <= @steps.size
      and is_in_view(@camera, @order[..stop.steps_done], loosened_in(@steps), stop.target.item)
  }

pub fn make(take camera: Camera, job: Job) -> Plan {
  claim if succeeds { result.camera == old camera and result.job == job }

  // A job is only refused if it can't be done.
  claim if fails {
    every other: List<Id> { not is_safe(old camera, job, other) }
  }

  tasks = selection.choose(camera, job)
  arranged = ordering.arrange(camera, job, tasks, ordering.search_width(job, tasks))
  (order, stops) = (arranged.removals, arranged.stops)
  if not safety.check(camera, job, order) { panic("the planner chose an unsafe order") }
  if not safety.check_stops(camera, job, order, stops) { panic("the planner misplaced a stop") }

  proof same_removals_do_as_well(camera, job, selection.removals_in(tasks), order)

  (steps, tray) = with_tray(camera, job, order, stops)
  proof each_counts_once(camera, job, order, steps, tray)
  proof loosened_screws_hide_nothing(camera, job, order, stops, steps)
  loosened = steps.filter(step => step.is_loosened).map(step => step.item)
  prove loosened == loosened_in(steps)
  hidden = hiding.by_step(camera, job, order, loosened)
  Plan {
    camera,
    job,
    steps,
    order,
    stops,
    tray,
    reassembly: steps.reversed(),
    hidden,
    has_fewest_turns: arranged.has_fewest_turns,
  }
}
