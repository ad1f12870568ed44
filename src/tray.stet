// Draws the tray down the right of the chart, with each compartment level with its step.
import markup
import ./camera { Item }
import ./plan { Plan }
import ./spines { BranchEnd }

pub const width = 140

// Any more than this are only counted, in the step's label.
const most_drawn = 6

const screw: Html = """
  <path class='metal' d='M-2.5 -6V8L0 11L2.5 8V-6M-5.5 -6V-8Q0 -14 5.5 -8V-6Z'/><path class='thread' d='M-3.5 -1l7 -2M-3.5 3l7 -2M-3.5 7l7 -2'/>
  """
const washer: Html = "<circle class='metal' r='6'/><circle class='hole' r='2.5'/>"

pub fn draw(plan: Plan, branch_ends: [BranchEnd], x: Int) -> Html {
  first = branch_ends.first() else return ""
  last = branch_ends[branch_ends.size - 1]
  compartments = branch_ends.map(end => {
    compartment(plan.camera.items[plan.tray[end.compartment - 1]], end, x + 6)
  })

  """
    <rect class='tray' x='{x}' y='{first.y - 42}' width='{width}' height='{last.y - first.y + 66}' rx='12'/>
    <text class='number' x='{x + width / 2}' y='{first.y - 25}'>TRAY</text>
    {compartments}
    """
}

fn compartment(item: Item, end: BranchEnd, x: Int) -> Html {
  """
    <path class='leader' d='M{end.x} {end.y}H{x}'/>
    <rect class='compartment' x='{x}' y='{end.y - 18}' width='{width - 12}' height='36' rx='8'/>
    <text class='name middle' x='{x + 19}' y='{end.y + 5}'>{end.compartment}</text>
    {contents(item, x + 44, end.y)}

    """
}

fn contents(item: Item, x: Int, y: Int) -> List<Html> {
  picture = if item.kind is :screws { screw } else { washer }
  drawn = if item.count > most_drawn { most_drawn - 1 } else { item.count }
  var shapes = List<Html>()
  for at in 0..drawn {
    shapes.push("<g transform='translate({x + at * 14} {y})'>{picture}</g>")
  }

  if drawn < item.count {
    shapes.push("<text class='name middle' x='{x + drawn * 14}' y='{y + 5}'>…</text>")
  }

  shapes
}
