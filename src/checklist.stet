// Writes a plan as plain text.
import ./camera { Pose }
import ./plan { Plan }
import ./wording

pub fn write(plan: Plan) -> Text {
  var text = ""
  if plan.camera.title is some(title) { text.add("{title}\n") }
  text.add("{wording.title(plan)}\n{wording.summary(plan)}\n")
  text.add("\nTAKE APART\n{taking_apart(plan)}")
  if not plan.steps.is_empty() { text.add("\nPUT BACK\n{putting_back(plan)}") }
  text
}

fn taking_apart(plan: Plan) -> Text {
  var page = Page {}
  for at, step in plan.steps {
    item = plan.camera.items[step.item]
    tray = if step.compartment is some(number) { " -> tray {number}" } else { "" }
    page.handle(plan, plan.camera.pose_for(step.item))
    page.add("{at + 1}.", "{wording.label(item)}{tray}")
    for detail in wording.details(plan, step.item) { page.add("", detail) }
    page.add("", item.remark)
  }

  page.handle(plan, plan.camera.pose_for(plan.job.target))
  page.add("*", wording.arrival(plan))
  page.add("", wording.arrival_remark(plan))
  page.text
}

// Each step keeps its number, so the list counts down.
fn putting_back(plan: Plan) -> Text {
  var page = Page {}
  for at, step in plan.reassembly {
    item = plan.camera.items[step.item]
    tray = if step.compartment is some(number) { " <- tray {number}" } else { "" }
    page.handle(plan, plan.camera.pose_for(step.item))
    page.add("{plan.steps.size - at}.", "{wording.label(item)}{tray}")
    page.add("", item.remark)
  }

  page.text
}

type Page { text: Text = "", pose: Pose? = none }

fn Page.handle(edit self, plan: Plan, pose: Pose) {
  if wording.handling(plan.camera, @pose, pose) is some(heading) { @text.add("{heading}.\n") }
  @pose = pose
}

fn Page.add(edit self, marker: Str, line: Str) {
  if not line.is_empty() { @text.add("{marker.pad_start(5)} {line}\n") }
}
