// Draws the reassembly list, with a box to tick for each step.
import markup
import ./camera { Pose }
import ./plan { Plan }
import ./svg { Column }
import ./wording

const column_count = 2
const gutter = 28

pub data Section { shapes: List<Html>, bottom: Int }

pub fn draw(plan: Plan, left: Int, top: Int, width: Int) -> Section {
  if plan.reassembly.is_empty() { return Section { shapes: [], bottom: top } }

  var heading = Column.new(left, top + 20, width)
  heading.add(:heading, "Putting it back")
  var section = Section { shapes: heading.shapes, bottom: heading.y }

  column_width = (width + gutter) / column_count - gutter
  per_column = plan.reassembly.size.ceil_div(column_count)
  var x = left, y = heading.y, previous: Pose? = none
  for at, step in plan.reassembly {
    if at > 0 and at % per_column == 0 {
      x += column_width + gutter
      y = heading.y
    }

    pose = plan.camera.pose_for(step.item)
    if wording.handling_between(plan.camera, previous, pose) is some(handling) {
      var caption = Column.new(x, y + 8, column_width)
      caption.add(:detail, handling)
      caption.add(:remark, wording.may_fall(plan, pose, steps_done: plan.steps.size - at))
      section.shapes.extend(caption.shapes)
      y = caption.y
    }

    source = if step.compartment is some(number) { ", from tray {number}" } else { "" }
    var label = Column.new(x + 22, y + 4, column_width - 22)
    label.add(:plain, "Step {step.number}: {wording.label_back(plan.camera, step)}{source}")
    label.add(:remark, wording.check_first(plan, step))
    label.add(:remark, plan.camera.items[step.item].note)
    section.shapes.push(
      "<rect class='tick' x='{x + 1}' y='{y + 6}' width='12' height='12' rx='2'/>\n"
    )
    section.shapes.extend(label.shapes)

    y = label.y
    previous = pose
    section.bottom = max(section.bottom, y)
  }

  section
}
