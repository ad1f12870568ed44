import ./helpers { camera_of, reach }
import ./plan as plans

fn chart_for(text: Str, target: Str) -> Text {
  parsed = camera_of(text)
  draw(plans.make(parsed, reach(parsed, target)))
}

const folder = """
  assembly shutter; side front
  screws mount screws; count 2; side back; holds shutter
  assembly lens; in shutter; covers blades
  part glass; in lens
  part blades; in shutter
  part strap; side top
  """

test "an opened assembly has a side spine, and a whole one has a card" {
  chart = chart_for(folder, "blades")
  expect chart.count("class='fork ") == 1
  expect chart.contains(">Inside the shutter, opened on the bench<")
  expect chart.count("class='card'") == 2 and chart.contains(">Lift out whole: glass.<")
  expect chart.contains(">Reached: blades<") and not chart.contains("strap")
}

test "the main spine goes on after an assembly is opened in place" {
  chart = chart_for(
    """
      assembly lens; side front; opens in place
      part ring; in lens; covers pin
      screw pin; holds lens, plate
      part plate; side front; covers gear
      part gear; side front
      """,
    "gear",
  )
  expect chart.count("class='fork ") == 1 and chart.contains(">Inside the lens, opened in place<")
  expect x_of(chart, ">1</text>") > x_of(chart, ">2</text>")
  expect x_of(chart, ">2</text>") == x_of(chart, ">3</text>")
}

// Returns the x of the first text element that ends this way.
fn x_of(chart: Str, ending: Str) -> Int {
  line = chart.lines().first_where(each => each.ends_with(ending)) else panic("no {ending}")
  (line.split('\'').get(3) else "").to_int() else panic("no x in {line}")
}

test "a name can't add markup" {
  chart = chart_for("camera <script>; part a&b; side top; note </svg>", "a&b")
  expect not chart.contains("<script") and not chart.contains("a&b") and chart.count("</svg>") == 1
}

test "each screw is drawn in a compartment, up to six" {
  (count, drawn) = each((1, 1), (6, 6), (7, 5), (1_000_000, 5))
  chart = chart_for(folder.replace("count 2", "count {count}"), "blades")
  expect chart.count("class='compartment'") == 1 and chart.count("class='thread'") == drawn
  expect chart.contains("…") == (drawn < count)
}

test "a job with no small parts has no tray" {
  expect not chart_for(folder, "strap").contains("class='tray'")
}

test "each pose has a band, and only turns are numbered" {
  chart = chart_for(folder, "blades")
  expect chart.count("class='picture'") == 3
  expect chart.count(">back faces up<") == 1 and chart.count(">front faces up<") == 2
  expect chart.contains(">Turn 1: the body<") and not chart.contains("Turn 2")
  expect chart.contains(">Set down the shutter<")
}

test "the reassembly list has each step once, last first" {
  (_, some(list)) = chart_for(folder, "blades").cut_text("Putting it back") else panic("no list")
  steps = list.lines().filter(line => line.starts_with("<text class='plain'"))
  expect steps.map(line => line.trim_suffix("</text>").cut('>').1 else "")
    == ["Step 3: lens", "Step 2: shutter", "Step 1: 2 × mount screws, from tray 1"]
  expect list.count("class='tick'") == 3
  expect not chart_for(folder, "strap").contains("Putting it back")
}
