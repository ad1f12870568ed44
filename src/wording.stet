// The phrases that the checklist and the chart share.
import ./camera { Camera, Id, Item, Pose, Target }
import ./necessity { stays_whole }
import ./plan { Plan }
import ./steps { Step }
import ./unfastened
import ./walk { Direction, Handling, Move }

// The lines that go under a label. `reminders` are her notes and the warnings that matter most,
// which the chart sets in red. An empty one isn't shown.
pub data Advice { details: List<Text> = [], reminders: List<Text> = [] }

pub fn title(plan: Plan) -> Text {
  reached = listed(plan.camera, plan.job.targets.filter(target => not target.is_taken))
  taken = listed(plan.camera, plan.job.targets.filter(target => target.is_taken))
  if taken.is_empty() { return "Reaching {reached}" }
  if reached.is_empty() { "Removing {taken}" } else { "Reaching {reached}; removing {taken}" }
}

// As in "the a, the b and the c".
fn listed(camera: Camera, targets: [Target]) -> Text {
  names = targets.map(target => "the {camera.items[target.item].name}")
  if names.size < 2 { return names.join("") }
  "{names[..names.size - 1].join(", ")} and {names[names.size - 1]}"
}

pub fn summary(plan: Plan) -> Text {
  var screws = i128(0)
  for id in plan.tray {
    item = plan.camera.items[id]
    if item.kind is :screws { screws += item.count }
  }

  verdict = if plan.has_fewest_turns {
    "no order of these steps has fewer"
  } else {
    "another order may have fewer"
  }

  steps = counted(plan.steps.size, "step")
  "{steps}, {counted(screws, "screw")}, {counted(walk.turn_count(plan), "turn")} ({verdict})"
}

fn counted(count: i128, noun: Str) -> Text {
  if count == 1 { "1 {noun}" } else { "{count} {noun}s" }
}

fn counted_name(item: Item) -> Text {
  if item.count == 1 { item.name } else { "{item.count} × {item.name}" }
}

pub fn move_label(camera: Camera, move: Move, direction: Direction) -> Text {
  name = counted_name(camera.items[move.item()])
  match move {
    :step(step) => if step.is_loosened { "{screw_verb(direction)} {name}" } else { name }
    :stop(stop) => if stop.target.is_taken { "Removed: {name}" } else { "Reached: {name}" }
  }
}

table screw_verb(direction: Direction) -> Str {
  :apart => "Loosen"
  :back  => "Tighten"
}

// Both the checklist and the chart show all of this, so a new line for the repairer goes here.
pub fn under_move(plan: Plan, move: Move, direction: Direction) -> Advice {
  note = plan.camera.items[move.item()].note
  match move {
    :step(step) => match direction {
      :apart => Advice { details: details(plan, step.item), reminders: [note] }
      :back => Advice { reminders: [check_first(plan, step), note] }
    }

    // A part that came off has had its note shown already, at its own step.
    :stop(stop) => if stop.target.is_taken { Advice {} } else { Advice { reminders: [note] } }
  }
}

pub fn handling_label(camera: Camera, handling: Handling) -> Text {
  verb = if handling.turn is none { "Set down" } else { "Turn" }
  "{verb} the {piece_name(camera, handling.pose)} so that its {handling.pose.side.name} faces up"
}

// Warns of what's loose on the piece that she's turning or setting down.
pub fn under_handling(plan: Plan, handling: Handling) -> Advice {
  loose = unfastened.on_piece(plan, handling.pose.piece, handling.steps_done)
  if loose.is_empty() { return Advice {} }
  Advice { reminders: ["Loose, and may fall: {names_of(plan.camera, loose)}."] }
}

pub fn piece_name(camera: Camera, pose: Pose) -> Text {
  if pose.piece is some(assembly) { camera.items[assembly].name } else { "body" }
}

// The note to show before the first work inside an assembly. One that's opened on the bench has had
// its note shown already, at the step that lifted it out.
pub fn opening_note(assembly: Item) -> Text {
  if assembly.opens_in_place { assembly.note } else { "" }
}

// Says what an item is holding, and what's to become of an assembly.
fn details(plan: Plan, id: Id) -> List<Text> {
  camera = plan.camera
  var sentences = List<Text>()
  held = camera.held_by(id)
  if not held.is_empty() { sentences.push("Holding: {names_of(camera, held)}.") }

  loose = unfastened.left_behind(plan, held)
  if not loose.is_empty() {
    sentences.push("Stays on, but will be loose: {names_of(camera, loose)}.")
  }

  if stays_whole(camera, plan.job, plan.order, id) {
    contents = camera.items.filter(item => item.within.first() == id and item.kind is not :screws)
    names = contents.map(item => item.name).join(", ")
    sentences.push(if contents.is_empty() { "Lift out whole." } else { "Lift out whole: {names}." })
  } else if camera.items[id].kind is :assembly {
    sentences.push(
      if camera.items[id].opens_in_place {
        "Lift out what's left of it."
      } else {
        "Lift out, to open on the bench."
      }
    )
  }

  sentences
}

// The line that goes under a step of the reassembly. It's empty if there's nothing to check.
fn check_first(plan: Plan, step: Step) -> Text {
  hidden = plan.hidden[step.number - 1]
  if hidden.is_empty() or not plan.job.has_several_parts() { return "" }
  "Check first, as this hides: {names_of(plan.camera, hidden)}."
}

fn names_of(camera: Camera, ids: [Id]) -> Text { ids.map(id => camera.items[id].name).join(", ") }
