// Writes a plan as plain text.
import ./camera { Camera, Id, Item, Pose, Stop }
import ./plan { Plan }
import ./steps { Step }
import ./wording

// The text has a line for the step at this position, with its number and its compartment. If its
// screws are only loosened, the line has the verb.
spec fn has_step(text: [u8], plan: Plan, at: Size, verb: Str, arrow: Str) -> Bool {
  step = plan.steps.get(at) else return false
  item = plan.camera.items.get(step.item) else return false
  text.contains(step_line(at + 1, item, step, verb, arrow))
}

spec fn step_line(number: Int, item: Item, step: Step, verb: Str, arrow: Str) -> [u8] {
  marker = (signed_decimal(number) + ".").pad_start(5, ' ')
  action: [u8] = if step.is_loosened { verb.bytes + " " } else { [] }
  count: [u8] = if item.count == 1 { [] } else { signed_decimal(item.count) + " × " }
  tray: [u8] = if step.compartment is some(n) {
    " ".bytes + arrow + " tray " + signed_decimal(n)
  } else {
    []
  }

  marker + " " + action + count + item.name + tray + "\n"
}

// The text has a line for this stop, which has no number.
spec fn has_stop(text: [u8], plan: Plan, stop: Stop) -> Bool {
  item = plan.camera.items.get(stop.target.item) else return false
  text.contains(stop_line(item, stop.target.is_taken))
}

spec fn stop_line(item: Item, is_taken: Bool) -> [u8] {
  count: [u8] = if item.count == 1 { [] } else { signed_decimal(item.count) + " × " }
  (if is_taken { "    * Removed: ".bytes } else { "    * Reached: ".bytes })
    + count
    + item.name
    + "\n"
}

// The text has the line for the step at this position, and the notes around its item come earlier.
spec fn warns_of_step(text: [u8], plan: Plan, at: Size) -> Bool {
  step = plan.steps.get(at) else return false
  item = plan.camera.items.get(step.item) else return false
  has_notes_before(text, plan.camera, step.item, step_line(at + 1, item, step, "Loosen", "->"))
}

spec fn warns_of_stop(text: [u8], plan: Plan, stop: Stop) -> Bool {
  item = plan.camera.items.get(stop.target.item) else return false
  has_notes_before(text, plan.camera, stop.target.item, stop_line(item, stop.target.is_taken))
}

spec fn has_notes_before(text: [u8], camera: Camera, item: Id, line: [u8]) -> Bool {
  any earlier: [u8] {
    has_notes_around(earlier, camera, item) and text.contains(earlier + line)
  }
}

// The text has the note on each assembly around the item that opens in place.
spec fn has_notes_around(text: [u8], camera: Camera, item: Id) -> Bool {
  camera.items.get(item) is some(found) and every id in found.within { has_note(text, camera, id) }
}

spec fn has_note(text: [u8], camera: Camera, id: Id) -> Bool {
  assembly = camera.items.get(id) else return false
  not assembly.opens_in_place
    or assembly.note.is_empty()
    or text.contains("Before opening the ".bytes + assembly.name + ": " + assembly.note + "\n")
}

proof fn line_follows_notes(earlier: [u8], camera: Camera, item: Id, line: [u8]) {
  require has_notes_around(earlier, camera, item)
  claim has_notes_before(earlier + line, camera, item, line)
}

pub fn write(plan: Plan) -> Text {
  claim every stop in plan.stops { has_stop(result, plan, stop) }
  claim every at in 0..plan.steps.size {
    has_step(result, plan, at, "Loosen", "->") and has_step(result, plan, at, "Tighten", "<-")
  }

  claim every at in 0..plan.steps.size { warns_of_step(result, plan, at) }
  claim every stop in plan.stops { warns_of_stop(result, plan, stop) }

  var text = ""
  if plan.camera.title is some(title) { text.add("{title}\n") }
  text.add("{wording.title(plan)}\n{wording.summary(plan)}\n")
  text.add("\nTAKE APART\n{taking_apart(plan)}")
  if not plan.steps.is_empty() { text.add("\nPUT BACK\n{putting_back(plan)}") }
  text
}

fn taking_apart(plan: Plan) -> Text {
  claim every at in 0..plan.steps.size { has_step(result, plan, at, "Loosen", "->") }
  claim every stop in plan.stops { has_stop(result, plan, stop) }
  claim every at in 0..plan.steps.size { warns_of_step(result, plan, at) }
  claim every stop in plan.stops { warns_of_stop(result, plan, stop) }

  var page = Page {}
  for at, step in plan.steps {
    invariant every done in 0..at { has_step(page.text, plan, done, "Loosen", "->") }
    invariant every stop in plan.stops { stop.steps_done >= at or has_stop(page.text, plan, stop) }
    invariant every done in 0..at { warns_of_step(page.text, plan, done) }
    invariant every stop in plan.stops {
      stop.steps_done >= at or warns_of_stop(page.text, plan, stop)
    }

    item = plan.camera.items[step.item]
    tray = if step.compartment is some(number) { " -> tray {number}" } else { "" }
    page.add_stops(plan, steps_done: at)
    page.handle(plan, plan.camera.pose_for(step.item), steps_done: at)
    page.open_around(plan.camera, step.item)
    spec before = page.text
    page.add("{step.number}.", "{wording.label_apart(plan.camera, step)}{tray}")
    prove page.text == before + step_line(at + 1, item, step, "Loosen", "->")
    proof line_follows_notes(
      before,
      plan.camera,
      step.item,
      step_line(at + 1, item, step, "Loosen", "->"),
    )
    for detail in wording.details(plan, step.item) { page.add_indented(detail) }
    page.add_indented(item.note)
  }

  page.add_stops(plan, steps_done: plan.steps.size)
  page.text
}

// Each step keeps its number, so the list counts down.
fn putting_back(plan: Plan) -> Text {
  claim every at in 0..plan.steps.size { has_step(result, plan, at, "Tighten", "<-") }

  var page = Page {}
  for at, step in plan.reassembly {
    invariant every done in plan.steps.size - at..plan.steps.size {
      has_step(page.text, plan, done, "Tighten", "<-")
    }

    item = plan.camera.items[step.item]
    tray = if step.compartment is some(number) { " <- tray {number}" } else { "" }
    page.handle(plan, plan.camera.pose_for(step.item), steps_done: plan.steps.size - at)
    spec before = page.text
    page.add("{step.number}.", "{wording.label_back(plan.camera, step)}{tray}")
    prove page.text == before + step_line(plan.steps.size - at, item, step, "Tighten", "<-")
    prove step == plan.steps[plan.steps.size - 1 - at]
    prove has_step(page.text, plan, plan.steps.size - 1 - at, "Tighten", "<-")
    page.add_indented(wording.check_first(plan, step))
    page.add_indented(item.note)
  }

  page.text
}

type Page { text: Text = "", pose: Pose? = none, opened: Set<Id> = Set() }

fn Page.handle(edit self, plan: Plan, pose: Pose, steps_done: Size) {
  heading = wording.handling(plan.camera, @pose, pose) else return
  @text.add("{heading}.\n")
  @add_indented(wording.may_fall(plan, pose, steps_done))
  @pose = pose
}

// Gives the notes on the assemblies around this item that she hasn't been in yet, outermost first.
fn Page.open_around(edit self, camera: Camera, item: Id) {
  proved require every id in @opened { has_note(@text, camera, id) }
  claim every id in @opened { has_note(@text, camera, id) }
  claim @text.starts_with(old @text) and has_notes_around(@text, camera, item)

  for id in reverse camera.items[item].within {
    if not @opened.add(id) { continue }
    assembly = camera.items[id]
    note = wording.opening_note(assembly)
    if not note.is_empty() { @text.add("Before opening the {assembly.name}: {note}\n") }
  }
}

fn Page.add_stops(edit self, plan: Plan, steps_done: Size) {
  proved require every id in @opened { has_note(@text, plan.camera, id) }
  claim every id in @opened { has_note(@text, plan.camera, id) }
  claim every stop in plan.stops {
    stop.steps_done != steps_done or warns_of_stop(@text, plan, stop)
  }

  claim @text.starts_with(old @text)
  claim every stop in plan.stops { stop.steps_done != steps_done or has_stop(@text, plan, stop) }

  stops = plan.stops_after(steps_done)
  for at, stop in stops {
    invariant every done in stops[..at] { has_stop(@text, plan, done) }
    invariant every done in stops[..at] { warns_of_stop(@text, plan, done) }

    @handle(plan, plan.camera.pose_for(stop.target.item), steps_done)
    @open_around(plan.camera, stop.target.item)
    spec before = @text
    @add("*", wording.stop_label(plan.camera, stop.target))
    spec line = stop_line(plan.camera.items[stop.target.item], stop.target.is_taken)
    prove @text == before + line
    proof line_follows_notes(before, plan.camera, stop.target.item, line)
    prove warns_of_stop(@text, plan, stop)
    @add_indented(wording.stop_note(plan.camera, stop.target))
  }
}

fn Page.add(edit self, marker: Str, line: Str) { @text.add("{marker.pad_start(5)} {line}\n") }

fn Page.add_indented(edit self, line: Str) {
  if not line.is_empty() { @add("", line) }
}
