import ./helpers { camera_of, reach }
import ./instructions
import ./jobs { Marking, random_jobs }
import ./model { Rig, name_of, removed_in }
import ./plan as plans
import ./sheet { Row, Sheet }

fn chart_for(text: Str, target: Str) -> Text {
  parsed = camera_of(text)
  draw(plans.make(parsed, reach(parsed, target)))
}

const folder = """
  assembly shutter; side front
  screws mount screws; count 2; side back; holds shutter
  assembly lens; in shutter; covers blades
  part glass; in lens
  part blades; in shutter
  part strap; side top
  """

test "an opened assembly has a side spine, and a whole one has a card" {
  chart = chart_for(folder, "blades")
  expect chart.count("class='fork ") == 1
  expect chart.contains(">Inside the shutter, opened on the bench<")
  expect chart.count("class='card'") == 2 and chart.contains(">Lift out whole: glass.<")
  expect chart.contains(">Reached: blades<") and not chart.contains("strap")
}

test "the main spine goes on after an assembly is opened in place" {
  chart = chart_for(
    """
      assembly lens; side front; opens in place
      part ring; in lens; covers pin
      screw pin; holds lens, plate
      part plate; side front; covers gear
      part gear; side front
      """,
    "gear",
  )
  expect chart.count("class='fork ") == 1 and chart.contains(">Inside the lens, opened in place<")
  expect x_of(chart, ">1</text>") > x_of(chart, ">2</text>")
  expect x_of(chart, ">2</text>") == x_of(chart, ">3</text>")
}

// Returns the x of the first text element that ends this way.
fn x_of(chart: Str, ending: Str) -> Int {
  line = chart.lines().first_where(each => each.ends_with(ending)) else panic("no {ending}")
  (line.split('\'').get(3) else "").to_int() else panic("no x in {line}")
}

test "a name can't add markup" {
  chart = chart_for("camera <script>; part a&b; side top; note </svg>", "a&b")
  expect not chart.contains("<script") and not chart.contains("a&b") and chart.count("</svg>") == 1
}

test "each screw is drawn in a compartment, up to six" {
  (count, drawn) = each((1, 1), (6, 6), (7, 5), (1_000_000, 5))
  chart = chart_for(folder.replace("count 2", "count {count}"), "blades")
  expect chart.count("class='compartment'") == 1 and chart.count("class='thread'") == drawn
  expect chart.contains("…") == (drawn < count)
}

test "a job with no small parts has no tray" {
  expect not chart_for(folder, "strap").contains("class='tray'")
}

test "loosened screws have a diamond on the spine, and no branch or tray" {
  chart = chart_for(folder.replace("count 2", "count 2; loosens in place"), "blades")
  expect chart.count(">Loosen 2 × mount screws<") == 1
  expect chart.count(">Step 1: Tighten 2 × mount screws<") == 1
  expect chart.count("<path class='ring brass'") == 1
  expect x_of(chart, ">1</text>") == x_of(chart, ">2</text>")
  expect not chart.contains("class='branch brass'") and not chart.contains("class='tray'")
}

test "each pose has a band, and only turns are numbered" {
  chart = chart_for(folder, "blades")
  expect chart.count("class='picture'") == 3
  expect chart.count(">back faces up<") == 1 and chart.count(">front faces up<") == 2
  expect chart.contains(">Turn 1: the body<") and not chart.contains("Turn 2")
  expect chart.contains(">Set down the shutter<")
}

test "the reassembly list has each step once, last first" {
  (_, some(list)) = chart_for(folder, "blades").cut_text("Putting it back") else panic("no list")
  steps = list.lines().filter(line => line.starts_with("<text class='plain'"))
  expect steps.map(line => line.trim_suffix("</text>").cut('>').1 else "")
    == ["Step 3: lens", "Step 2: shutter", "Step 1: 2 × mount screws, from tray 1"]
  expect list.count("class='tick'") == 3
  expect not chart_for(folder, "strap").contains("Putting it back")
}

test "each stop has a red mark, and a bench assembly names the step that lifted it out" {
  chart = chart_for(folder, "strap, blades, glass")
  expect chart.count("class='ring red'") == 3
  expect chart.contains(">Lifted out at step 2<") and chart.contains(">Lifted out at step 3<")
  expect not chart_for(folder, "glass").contains("Lifted out at")
}

test "a long title and a long list of parts to check are wrapped" {
  names = List.filled_by(30, number => "gear {number}")
  gears = names.map(name => "part {name}; side top").join("; ")
  all = names.join(", ")
  drawn = Sheet(chart_for("{gears}; part lid; side top; covers {all}", all))

  expect drawn.holds_everything()
    and drawn.lines("title").size >= 5
    and drawn.lines("remark").size >= 5
  expect drawn.lines("title").join(" ")
    == "Reaching the {names[..29].join(", the ")} and the gear 29"
  expect drawn.reassembly()[0].remarks == "Check first, as this hides: {all}."
}

test "a repairer can follow the chart for a random camera, there and back" {
  set_time_limit(120s)
  var returns_to_a_spine = 0, double_openings = 0
  for (rig, plan) in random_jobs(each(Marking.all)) {
    chart = draw(plan)
    drawn = Sheet(chart)
    rows = drawn.rows()
    apart = rows.map(row => row.instruction)
    moves = instructions.moves_in(apart)
    order = removed_in(moves)

    expect chart.contains(">{instructions.totals(rig, moves)} (") and drawn.holds_everything()
    instructions.expect_forewarned(rig, apart)
    expect apart == instructions.taking_apart(rig, moves)
    expect drawn.count("compartment") == apart.count(step => step.tray is not none)
    expect drawn.count("tick") == order.size
    expect drawn.reassembly() == instructions.putting_back(rig, moves)

    for at, move in moves {
      expect rows[at].forks == forks_to(rig, order, move.thing)
      if not move.is_stop { check_step(rig, order, move.thing, rows[at]) }
    }

    depth = rows[rows.size - 1].forks.size
    if rig.named.size == 1 and rows.any(row => row.forks.size > depth) { returns_to_a_spine += 1 }
    if apart.any(step => step.openings.size > 1) { double_openings += 1 }
  }

  expect returns_to_a_spine >= 50 and double_openings >= 50
}

fn check_step(rig: Rig, order: [Int], thing: Int, row: Row) {
  expect row.has_card == instructions.is_lifted_whole(rig, order, thing)
  expect row.has_diamond == row.instruction.label.starts_with("Loosen ")

  count = rig.things[thing].count
  picture = if rig.things[thing].is_screw() { "thread" } else { "hole" }
  shown = if row.instruction.tray is none { 0 } else if count > 6 { 5 } else { count }
  expect row.pictures.size == shown and row.pictures.all(each => each == picture)
}

fn forks_to(rig: Rig, order: [Int], thing: Int) -> List<Text> {
  rig.outward(thing)[1..].map(outer => {
    label = "Inside the {name_of(outer)}, opened"
    if rig.things[outer].opens_in_place { return "{label} in place" }
    lift = order.find(outer) else panic("{outer} was never lifted out")
    "{label} on the bench{if rig.named.size > 1 { " Lifted out at step {lift + 1}" } else { "" }}"
  })
}
