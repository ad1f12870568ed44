// Draws the reassembly list, with a box to tick for each step.
import markup
import ./plan { Plan }
import ./svg { Column }
import ./walk
import ./wording

const column_count = 2
const gutter = 28

pub data Section { shapes: List<Html>, bottom: Int }

pub fn draw(plan: Plan, left: Int, top: Int, width: Int) -> Section {
  if plan.reassembly.is_empty() { return Section { shapes: [], bottom: top } }

  var heading = Column.new(left, top + 20, width)
  heading.add(:heading, "Putting it back")
  var section = Section { shapes: heading.shapes, bottom: heading.y }

  column_width = (width + gutter) / column_count - gutter
  per_column = plan.reassembly.size.ceil_div(column_count)
  var x = left, y = heading.y
  for at, stage in walk.stages(plan, :back) {
    :step(step) = stage.move else panic("the way back has no stops")
    if at > 0 and at % per_column == 0 {
      x += column_width + gutter
      y = heading.y
    }

    if stage.handling is some(handling) {
      var caption = Column.new(x, y + 8, column_width)
      caption.add(:detail, wording.handling_label(plan.camera, handling))
      caption.add_advice(wording.under_handling(plan, handling))
      section.shapes.extend(caption.shapes)
      y = caption.y
    }

    source = if step.compartment is some(number) { ", from tray {number}" } else { "" }
    name = wording.move_label(plan.camera, stage.move, :back)
    var label = Column.new(x + 22, y + 4, column_width - 22)
    label.add(:plain, "Step {step.number}: {name}{source}")
    label.add_advice(wording.under_move(plan, stage.move, :back))
    section.shapes.push(
      "<rect class='tick' x='{x + 1}' y='{y + 6}' width='12' height='12' rx='2'/>\n"
    )
    section.shapes.extend(label.shapes)

    y = label.y
    section.bottom = max(section.bottom, y)
  }

  section
}
