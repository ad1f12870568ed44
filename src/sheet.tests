// Reads a chart by where things are drawn, as a repairer does, and not by their order in the file.
import ./instructions { Handling, Instruction, Opening }

// `x` and `y` are where a shape or a line starts, or a circle's center.
data Shape { element: Text, class: Text, x: Int, y: Int, end_x: Int, end_y: Int, text: Text }

pub type Sheet { shapes: List<Shape>, width: Int, height: Int }

// One step of the chart. `forks` has the label of each side spine on the way to it, innermost
// first.
pub data Row {
  instruction: Instruction,
  forks: List<Text>,
  has_card: Bool,
  has_diamond: Bool,
  pictures: List<Text>,
}

pub fn Sheet.new(svg: Str) -> Sheet {
  var shapes = List<Shape>(), group: Shape? = none
  for element in svg.split('<') {
    if element.starts_with("/g>") { group = none }
    (tag, some(text)) = element.cut('>') else continue
    shape = shape_of(tag, text)
    if tag.starts_with("g ") { group = shape }
    shapes.push(
      if group is some(outer) and not tag.starts_with("text ") {
        Shape { ..outer, class: shape.class }
      } else {
        shape
      }
    )
  }

  Sheet {
    shapes: shapes.sorted_by(shape => shape.y),
    width: shapes[0].end_x,
    height: shapes[0].end_y,
  }
}

fn shape_of(tag: Str, text: Str) -> Shape {
  class = attribute(tag, "class")
  numbers =
    ["d", "transform", "x", "y", "cx", "cy"].flat_map(name => numbers_in(attribute(tag, name)))
  (x, y) = match numbers {
    [left, top, ..] => (left, top)
    [top] => (0, top)
    [] => (0, 0)
  }

  path = attribute(tag, "d")
  (end_x, end_y) = if class.starts_with("spine") and path.has('V') {
    (x, numbers[2])
  } else if class.starts_with("spine") or class.starts_with("branch") {
    (x + numbers[6], y + numbers[7])
  } else if class == "leader" {
    (numbers[2], y)
  } else {
    (x + (attribute(tag, "width").to_int() else 0), y + (attribute(tag, "height").to_int() else 0))
  }

  Shape {
    element: tag.cut(' ').0,
    class,
    x,
    y,
    end_x,
    end_y,
    text: text.trim().replace("&#39;", "'"),
  }
}

fn attribute(tag: Str, name: Str) -> Text { (tag.cut_text(" {name}='").1 else "").cut('\'').0 }

const non_digits = ascii_set_where(c => not c.is_digit())

fn numbers_in(text: Str) -> List<Int> {
  text.split_in(non_digits).filter_map(word => word.to_int())
}

pub fn Sheet.count(self, class: Str) -> Int { @shapes.count(shape => shape.class == class) }

pub fn Sheet.holds_everything(self) -> Bool {
  @shapes.all(shape => shape.end_x <= @width and shape.end_y <= @height)
}

fn Sheet.inside(self, box: Shape) -> List<Shape> {
  @shapes.filter(shape => box.x <= shape.x < box.end_x and box.y < shape.y < box.end_y)
}

// The lines of text in one style, from top to bottom.
pub fn Sheet.lines(self, class: Str) -> List<Text> {
  @shapes.filter(shape => shape.class == class).map(shape => shape.text)
}

// Where the spines end and the reassembly list begins.
fn Sheet.fold(self) -> Int {
  @shapes.first_where(shape => shape.class == "heading")?.y else @height
}

pub fn Sheet.rows(self) -> List<Row> {
  dots = @shapes.filter(shape => shape.class == "ring red" or @number_on(shape) is not none)
  bands = @shapes.filter(shape => shape.class is "shaded" | "paper" and shape.y > 0)

  // A red mark reaches 16 from its center, and a step's dot 13.
  for at in 1..dots.size { expect dots[at].y - dots[at - 1].y > 32 }

  var rows = List<Row>(), bands_seen = 0, turns = 0
  for at, dot in dots {
    var handling: Handling? = none
    if bands.get(bands_seen) is some(band) and band.y < dot.y {
      handling = @caption(band, edit turns)
      bands_seen += 1
    }

    expect dot.y < bands[bands_seen - 1].end_y
    bottom = dots.get(at + 1).map(next => next.y - 13) else @fold()
    var row = @row(dot, bottom, handling)
    row.instruction.openings = @openings(if at == 0 { 0 } else { dots[at - 1].y }, dot.y - 13)
    rows.push(row)
  }

  expect bands_seen == bands.size
  rows
}

fn Sheet.number_on(self, dot: Shape) -> Int? {
  if not dot.class.starts_with("ring") and not dot.class.starts_with("solid") { return none }
  @shapes
    .first_where(
      shape => shape.class.starts_with("number") and shape.x == dot.x and shape.y == dot.y + 4
    )?.text
    .to_int()
}

fn Sheet.caption(self, band: Shape, edit turns: Int) -> Handling {
  margin = @inside(Shape { ..band, end_x: 100 })
  lines = margin.filter(shape => shape.class is "name" | "detail" | "remark")
  caption_size = lines.find_where(line => line.class == "remark") else lines.size
  text = lines[..caption_size].map(line => line.text).join(" ")
  (side, some(rest)) = text.cut_text(" faces up ") else panic("no side in {text}")
  (action, some(piece)) = rest.cut_text(" the ") else panic("no piece in {text}")
  is_turn = action != "Set down"
  if is_turn {
    turns += 1
    expect action == "Turn {turns}:"
  }

  Handling { is_turn, piece, side, warning: lines[caption_size..].map(line => line.text).join(" ") }
}

// The notes under the labels of the side spines that start between these two heights.
fn Sheet.openings(self, top: Int, bottom: Int) -> List<Opening> {
  var found = List<Opening>(), x: Int? = none
  for line in @shapes.filter(shape => top < shape.y < bottom) {
    if line.text.strip_prefix("Inside the ") is some(rest) {
      found.push(Opening { assembly: rest.cut(',').0, note: "" })
      x = line.x
    } else if line.class == "remark" and line.x == x {
      edit opening = found[found.size - 1]
      opening.note = "{opening.note} {line.text}".trim()
    }
  }

  found.filter(opening => not opening.note.is_empty())
}

fn Sheet.row(self, dot: Shape, bottom: Int, handling: Handling?) -> Row {
  beside = @inside(Shape { ..dot, y: dot.y - 13, end_x: @width, end_y: bottom })
  next_fork = beside.find_where(shape => shape.text.starts_with("Inside ")) else beside.size
  lines = beside[..next_fork].filter(shape => shape.class is "name" | "plain" | "detail" | "remark")

  var instruction = Instruction { handling, number: @number_on(dot), label: lines[0].text }
  for line in lines[1..] { instruction.add_remark(line.text) }

  // A branch runs to the label, and a dotted line from there to the compartment.
  var pictures = List<Text>()
  if beside.first_where(shape => shape.class == "leader") is some(leader) {
    expect beside.any(shape => shape.class == "branch brass" and shape.end_y == leader.y)
    compartment = @shapes.first_where(shape => {
      shape.class == "compartment" and shape.x == leader.end_x and shape.y < leader.y < shape.end_y
    }) else panic("the line at {leader.y} leads nowhere")

    contents = @inside(compartment)
    instruction.tray = contents.min_by(shape => shape.x)?.text.to_int()
    pictures = contents.map(shape => shape.class).filter(class => class is "thread" | "hole")
  }

  has_card = beside.any(shape => shape.class == "card")
  has_diamond = dot.element == "path"
  expect not (has_diamond and beside.any(shape => shape.class.starts_with("branch")))
  Row { instruction, forks: @forks_above(dot), has_card, has_diamond, pictures }
}

// Follows the spines up from a step, which has to lead to the top of the main spine.
fn Sheet.forks_above(self, dot: Shape) -> List<Text> {
  spines = @shapes.filter(shape => shape.class.starts_with("spine") and shape.end_y != shape.y)
  expect not spines.any(spine => spine.end_x > dot.x and spine.y <= dot.y <= spine.end_y)

  var forks = List<Text>(), x = dot.x, y = dot.y
  while spines.first_where(spine => spine.end_x == x and spine.end_y == y) is some(spine) {
    expect spine.y < y
    if spine.x != x {
      beside = @inside(Shape { ..spine, x, end_x: @width, end_y: spine.end_y + 8 })
      labels = beside.filter(shape => shape.class == "plain")
      forks.push(labels.map(label => label.text).join(" "))
    }

    x = spine.x
    y = spine.y
  }

  top = @shapes.first_where(shape => shape.class == "spine black") else panic("no main spine")
  expect x == top.x and y == top.y
  forks
}

// Reads down the left column, and then down the right one.
pub fn Sheet.reassembly(self) -> List<Instruction> {
  fold = @fold()
  lines = @shapes.filter(shape => shape.y > fold and not shape.text.is_empty())

  var steps = List<Instruction>(), handling: Handling? = none
  for line in lines.sorted_by(shape => shape.x > @width / 2) {
    if line.class == "detail" {
      handling = Handling.read(line.text)
      continue
    }

    if line.class == "remark" {
      if edit handling is some(above) {
        above.add_warning(line.text)
      } else {
        steps[steps.size - 1].add_remark(line.text)
      }

      continue
    }

    (number, some(rest)) = line.text.trim_prefix("Step ").cut_text(": ") else panic("not a step")
    (label, tray) = rest.cut_text(", from tray ")
    steps.push(Instruction {
      handling: handling.take(),
      number: number.to_int(),
      label,
      tray: tray?.to_int(),
    })
  }

  expect handling is none
  steps
}
