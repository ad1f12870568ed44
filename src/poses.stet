// Draws a band behind each run of steps, with a picture at its left of which way up the work lies.
import markup
import ./camera { Pose, Side }
import ./plan { Plan }
import ./svg { Column }
import ./walk { Handling }
import ./wording

pub const width = 176
const picture_height = 62

pub type Band { pose: Pose, top: Int, caption: Column }

pub fn Band.new(plan: Plan, handling: Handling, top: Int) -> Band {
  pose = handling.pose
  var caption = Column.new(28, top + picture_height, width - 36)
  caption.add(:name, "{pose.side.name} faces up")
  action = if handling.turn is some(number) { "Turn {number}:" } else { "Set down" }
  caption.add(:detail, "{action} the {wording.piece_name(plan.camera, pose)}")
  caption.add_advice(wording.under_handling(plan, handling))
  Band { pose, top, caption }
}

// The next band mustn't start above this.
pub fn Band.caption_bottom(self) -> Int { @caption.y + 10 }

pub fn draw(bands: [Band], bottom: Int, sheet_width: Int) -> List<Html> {
  var shapes = List<Html>()
  for at, band in bands {
    height = (bands.get(at + 1)?.top else bottom) - band.top
    picture = if band.pose.piece is none { body_from(band.pose.side) } else { assembly }
    shade: Literal = if at % 2 == 0 { "shaded" } else { "paper" }
    shapes.push("""
      <rect class='{shade}' y='{band.top}' width='{sheet_width}' height='{height}'/>
      <g class='picture' transform='translate(28 {band.top + 12})'>{picture}</g>
      {band.caption.shapes}
      """)
  }

  shapes
}

// The pictures are about 70 by 44.
const assembly: Html = """
  <rect x='6' y='6' width='44' height='36' rx='5'/><rect x='1' y='1' width='44' height='36' rx='5'/><circle cx='23' cy='19' r='9' stroke-width='5' stroke-dasharray='3.5 3.57'/><circle cx='23' cy='19' r='7'/><circle cx='23' cy='19' r='2'/>
  """

table body_from(side: Side) -> Html {
  :front  => "<path d='M8 8V3h10v5M52 8V4h9v4'/><rect x='1' y='8' width='68' height='35' rx='5'/><circle cx='35' cy='27' r='12'/><circle class='glass' cx='35' cy='27' r='7'/><rect class='glass' x='53' y='13' width='10' height='7'/>"
  :back   => "<path d='M9 8V4h9v4M52 8V3h10v5'/><rect x='1' y='8' width='68' height='35' rx='5'/><rect x='7' y='21' width='56' height='17' rx='2'/><rect class='glass' x='8' y='12' width='9' height='6'/>"
  :top    => "<path d='M23 22v19h24V22M23 34h24'/><rect x='1' y='2' width='68' height='22' rx='8'/><circle cx='13' cy='13' r='6'/><circle cx='57' cy='13' r='6'/><rect x='29' y='8' width='12' height='10'/>"
  :bottom => "<path d='M23 22V3h24v19M23 10h24'/><rect x='1' y='20' width='68' height='22' rx='8'/><circle class='glass' cx='35' cy='31' r='3'/><circle cx='13' cy='31' r='5'/>"
  :left   => "<path d='M24 15H1v23h23M9 15v23M29 8V3h12v5'/><rect x='24' y='8' width='22' height='35' rx='4'/><circle cx='35' cy='17' r='2'/>"
  :right  => "<path d='M23 15h23v23H23M38 15v23M6 8V3h12v5'/><rect x='1' y='8' width='22' height='35' rx='4'/><circle cx='12' cy='17' r='2'/>"
}
