// Draws the steps and stops from top to bottom. The main spine is the body, and each opened
// assembly has a side spine one lane to the right of its parent's. What goes to the tray or stays
// whole branches off to the right. Plain parts, opened assemblies, loosened screws and stops sit on
// the spine. A side spine ends before its parent has another row, so no lines cross.
import markup
import ./camera { Camera, Id, Stop }
import ./necessity { stays_whole }
import ./plan { Plan }
import ./poses { Band }
import ./steps { Step }
import ./svg { Column, Font }
import ./walk { Handling, Move, Stage }
import ./wording

const main_spine_x = poses.width + 24
const lane_width = 48
const branch_length = 64
const label_width = 380
const row_gap = 12

// Each case is a class in style.html that sets the current color.
type Ink = black | blue | purple | pink | brass | green

// A side spine takes the color for its depth.
const side_inks: List<Ink> = [:blue, :purple, :pink]

// A spine that's still being drawn. `tip` is how far down it has got.
type Spine { assembly: Id?, tip: Int }

// Where a small part's label ends, so that a line can lead from there to its compartment.
pub data BranchEnd { compartment: Size, x: Int, y: Int }

pub type Drawing {
  pub readonly y: Int,  // The top of the next row.
  pub readonly bands: List<Band> = [],
  pub readonly branch_ends: List<BranchEnd> = [],
  spines: List<Spine>,  // The main spine, and then each one that's open inside it.
  lines: List<Html> = [],
  marks: List<Html> = [],
}

// The open side spines are those of the assemblies around the item, outermost first.
spec fn Drawing.is_at(self, camera: Camera, item: Id) -> Bool {
  camera.items.get(item) is some(found) and follows(@spines, found.within.reversed())
}

spec fn follows(spines: [Spine], path: [Id]) -> Bool {
  spines.size == path.size + 1
    and every at, assembly in path { spines[at + 1].assembly == assembly }
}

pub fn draw(plan: Plan, top: Int) -> Drawing {
  // Each step is drawn with its own number, on its own assembly's spine.
  claim before Drawing.add_step(sheet, _, drawn) {
    plan.steps.get(drawn.number - 1) == drawn and sheet.is_at(plan.camera, drawn.item)
  }

  claim before Drawing.add_stop(sheet, _, stop) { sheet.is_at(plan.camera, stop.target.item) }
  claim result.branch_ends.map(end => end.compartment)
    == plan.steps.filter_map(step => step.compartment)

  var drawing = Drawing { y: top, spines: [Spine { assembly: none, tip: top + row_gap }] }
  stages = walk.stages(plan, :apart)
  spec moves = stages.map(stage => stage.move)
  for at, stage in stages {
    invariant drawing.branch_ends.map(end => end.compartment)
      == walk.steps_in(moves[..at]).filter_map(step => step.compartment)

    if stage.handling is some(handling) { drawing.start_band(plan, handling) }
    drawing.move_to(plan, stage)
    match stage.move {
      :step(step) => drawing.add_step(plan, step)
      :stop(stop) => drawing.add_stop(plan, stop)
    }
  }

  drawing.end_band()
  drawing
}

pub fn width_for(plan: Plan) -> Int {
  var deepest = 0
  for item in plan.order + plan.stops.map(stop => stop.target.item) {
    deepest = max(deepest, plan.camera.items[item].within.size)
  }

  lane_x(deepest) + branch_length + label_width + 40
}

pub fn Drawing.shapes(self) -> Html { "{@lines}{@marks}" }

fn lane_x(depth: Int) -> Int { main_spine_x + depth * lane_width }

fn lane_ink(depth: Int) -> Ink {
  if depth == 0 { :black } else { side_inks[(depth - 1) % side_inks.size] }
}

fn Drawing.depth(self) -> Int { @spines.size - 1 }

// Ends the side spines that this stage's item isn't on, and starts those that it is.
fn Drawing.move_to(edit self, plan: Plan, stage: Stage) {
  proved require @spines.size >= 1
  claim @is_at(plan.camera, stage.move.item()) and @branch_ends == old @branch_ends

  path = plan.camera.items[stage.move.item()].within.reversed()
  var kept = 0
  while kept < min(path.size, @depth()) and @spines[kept + 1].assembly == path[kept] { kept += 1 }

  @spines.truncate(kept + 1)
  for at in kept..path.size {
    invariant follows(@spines, path[..at]) and @branch_ends == old @branch_ends

    @fork(plan, path[at], is_first: stage.entered.has(path[at]))
  }
}

fn Drawing.start_band(edit self, plan: Plan, handling: Handling) {
  @end_band()
  @bands.push(Band(plan, handling, @y))
  @y += 2 * row_gap
}

fn Drawing.end_band(edit self) {
  if @bands.last() is some(band) { @y = max(@y, band.caption_bottom()) }
}

// An assembly may have several side spines, and only the first has its note.
fn Drawing.fork(edit self, plan: Plan, assembly: Id, is_first: Bool) {
  from_x = lane_x(@depth())
  to_x = from_x + lane_width
  top = @y - row_gap
  tip = top + 44
  ink = lane_ink(@depth() + 1)
  @extend_spine(top)
  @lines.push("""
    <path class='spine {ink.name}' d='M{from_x} {top}c0 30 {lane_width} 14 {lane_width} 44'/>

    """)
  @spines.push(Spine { assembly, tip })

  item = plan.camera.items[assembly]
  place = if item.opens_in_place { "opened in place" } else { "opened on the bench" }
  var label = Column.new(to_x + 24, top + 18, label_width)
  label.add(:plain, "Inside the {item.name}, {place}")

  // With one part, the step that lifts it out is always just above the fork.
  if plan.job.has_several_parts() and not item.opens_in_place {
    lift = plan.order.find(assembly) else panic("it's on the bench")
    label.add(:plain, "Lifted out at step {lift + 1}")
  }

  @marks.push("<g class='fork {ink.name}'>{label.shapes}</g>\n")

  // The note is outside the group, so that it looks like the others and not like its spine.
  var note = Column.new(to_x + 24, label.y, label_width)
  if is_first { note.add(:remark, wording.opening_note(item)) }
  @marks.extend(note.shapes)
  @y = max(note.y, tip) + row_gap
}

fn Drawing.extend_spine(edit self, to: Int) {
  depth = @depth()
  from = replace(edit @spines[depth].tip, to)
  ink = lane_ink(depth)
  @lines.push("<path class='spine {ink.name}' d='M{lane_x(depth)} {from}V{to}'/>\n")
}

fn Drawing.add_step(edit self, plan: Plan, step: Step) {
  x = lane_x(@depth())
  y = @y + 13
  @extend_spine(y)

  if step.compartment is some(compartment) {
    label = describe(plan, :step(step), x + branch_length + 12, @y + 16)
    @add_branch(x, y, step.number, :brass)
    @marks.push("<circle class='solid brass' cx='{x + branch_length}' cy='{y + 13}' r='4'/>\n")
    @branch_ends.push(BranchEnd { compartment, x: label.right() + 8, y: y + 13 })
    @end_row(label, 0)
  } else if step.is_loosened {
    @add_diamond(x, y, step.number)
    @end_row(describe(plan, :step(step), x + 24, @y + 4), 0)
  } else if stays_whole(plan.camera, plan.job, plan.order, step.item) {
    label = describe(plan, :step(step), x + branch_length + 12, @y + 16)
    @add_branch(x, y, step.number, :green)
    @add_card(x + branch_length, @y + 8, label)
    @end_row(label, 12)
  } else {
    ink = lane_ink(@depth())
    @marks.push("""
      <circle class='solid {ink.name}' cx='{x}' cy='{y}' r='13'/>
      <text class='number reversed' x='{x}' y='{y + 4}'>{step.number}</text>

      """)
    @end_row(describe(plan, :step(step), x + 24, @y + 3), 0)
  }
}

fn describe(plan: Plan, move: Move, x: Int, y: Int) -> Column {
  is_minor = move is :step(step) and plan.camera.items[step.item].kind.is_tiny
  font: Font = if is_minor { :plain } else { :name }
  var label = Column.new(x, y, label_width)
  label.add(font, wording.move_label(plan.camera, move, :apart))
  label.add_advice(wording.under_move(plan, move, :apart))
  label
}

fn Drawing.add_branch(edit self, x: Int, y: Int, number: Int, ink: Ink) {
  @marks.push("""
    <path class='branch {ink.name}' d='M{x} {y}c28 0 24 13 44 13H{x + branch_length}'/>
    <circle class='ring {ink.name}' cx='{x}' cy='{y}' r='12'/>
    <text class='number' x='{x}' y='{y + 4}'>{number}</text>

    """)
}

// The mark for screws that stay in. Everything that comes off has a round one.
fn Drawing.add_diamond(edit self, x: Int, y: Int, number: Int) {
  @marks.push("""
    <path class='ring brass' d='M{x} {y}m0 -16l16 16l-16 16l-16 -16Z'/>
    <text class='number' x='{x}' y='{y + 4}'>{number}</text>

    """)
}

// Two stacked cards, for several parts that leave as one.
fn Drawing.add_card(edit self, x: Int, y: Int, label: Column) {
  width = label.right() + 12 - x
  height = label.y - y + 6
  for offset in [4, 0] {
    @marks.push("""
      <rect class='card' x='{x + offset}' y='{y + offset}' width='{width}' height='{height}' rx='7'/>

      """)
  }
}

fn Drawing.add_stop(edit self, plan: Plan, stop: Stop) {
  x = lane_x(@depth())
  y = @y + 20
  @extend_spine(y)
  @marks.push("""
    <circle class='ring red' cx='{x}' cy='{y}' r='16'/>
    <circle class='solid red' cx='{x}' cy='{y}' r='9'/>

    """)
  @end_row(describe(plan, :stop(stop), x + 28, y - 10), 12)
}

fn Drawing.end_row(edit self, label: Column, padding: Int) {
  @marks.extend(label.shapes)
  @y = max(label.y + padding, @y + 26) + row_gap
}
