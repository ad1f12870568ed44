// Draws a plan as one SVG sheet.
import markup
import ./plan { Plan }
import ./poses
import ./reassembly
import ./spines
import ./svg { Column }
import ./tray
import ./wording

const style: Html = embed "style.html"
const margin = 28

pub fn draw(plan: Plan) -> Text {
  tray_x = spines.width_for(plan)
  width = tray_x + tray.width + margin
  var header = Column.new(margin, margin, width - 2 * margin)
  if plan.camera.title is some(title) { header.add(:plain, title) }
  header.add(:title, wording.title(plan))
  header.add(:plain, wording.summary(plan))

  removals = spines.draw(plan, header.y + 24)
  way_back = reassembly.draw(plan, margin, removals.y, width - 2 * margin)
  height = way_back.bottom + margin
  sheet: Html = """
    <svg xmlns='http://www.w3.org/2000/svg' width='{width}' height='{height}' viewBox='0 0 {width} {height}'>
    <title>{wording.title(plan)}</title>
    {style}<rect class='paper' width='{width}' height='{height}'/>
    {header.shapes}{poses.draw(removals.bands, removals.y, width)}
    {removals.shapes()}{tray.draw(plan, removals.branch_ends, tray_x)}{way_back.shapes}</svg>

    """
  sheet.xml()
}
