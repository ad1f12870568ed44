// Sets text in an SVG. Positions are in whole pixels.
import markup
import unicode
import ./wording { Advice }

// Each case is also a class in style.html, which has the same sizes. `remark` is the red italic of
// notes and warnings alike.
pub table Font | size: Int | line_height: Int {
  title        | 28        | 34
  heading      | 20        | 26
  name         | 15        | 19
  plain        | 13        | 17
  detail       | 12        | 16
  remark       | 12        | 16
}

// A column of wrapped text. `y` is the top of its next line.
pub type Column {
  x: Int,
  width: Int,
  pub readonly y: Int,
  widest: Int = 0,
  pub readonly shapes: List<Html> = [],
}

pub fn Column.new(x: Int, y: Int, width: Int) -> Column { Column { x, y, width } }

pub fn Column.add(edit self, font: Font, text: Str) {
  for line in wrap(text, font, @width) {
    @shapes.push("<text class='{font.name}' x='{@x}' y='{@y + font.size}'>{line}</text>\n")
    @y += font.line_height
    @widest = max(@widest, width_of(line, font))
  }
}

// The details run on as one paragraph, and each reminder starts a new line.
pub fn Column.add_advice(edit self, advice: Advice) {
  @add(:detail, advice.details.join(" "))
  for reminder in advice.reminders { @add(:remark, reminder) }
}

pub fn Column.right(self) -> Int { @x + @widest }

// Breaks at spaces, and inside any word that's too wide for a line of its own.
fn wrap(text: Str, font: Font, width: Int) -> List<Text> {
  var lines = List<Text>(), line = ""
  for word in text.words() {
    if not line.is_empty() {
      if width_of("{line} {word}", font) <= width {
        line.add(" {word}")
        continue
      }

      lines.push(replace(edit line, ""))
    }

    for grapheme in unicode.graphemes(word) {
      if not line.is_empty() and width_of("{line}{grapheme}", font) > width {
        lines.push(replace(edit line, ""))
      }

      line.add(grapheme)
    }
  }

  if not line.is_empty() { lines.push(line) }
  lines
}

// The viewer picks the font, so this is a generous guess for a bold Helvetica.
fn width_of(text: Str, font: Font) -> Int {
  (text.char_list().sum(c => percent_of_em(c)) * font.size).ceil_div(100)
}

fn percent_of_em(c: Char) -> Int {
  match c {
    ' ' | 'i' | 'j' | 'l' | 'I' | '.' | ',' => 30
    'f' | 'r' | 't' | ':' | '-' | '(' | ')' => 40
    'm' | 'w' | 'M' | 'W' | '%' | '@' => 98
    'A'..='Z' | '&' => 78
    '!'..='~' => 61
    else => 70 * unicode.char_width(c)
  }
}

test "text wraps at spaces, and a long word is split" {
  expect wrap("", :plain, 50).is_empty()
  expect wrap("an old lens cap", :plain, 50) == ["an old", "lens", "cap"]
  expect wrap("a 0123456789", :plain, 50) == ["a", "012345", "6789"]
}

test "wrapping loses nothing, and only a single character can stick out" (text: Text, width: u8) {
  lines = wrap(text, :name, width)
  expect lines.flat_map(line => copy line.replace(" ", "").bytes)
    == text.words().list().flat_map(word => copy word.bytes)
  expect lines.all(line => width_of(line, :name) <= width or unicode.grapheme_count(line) == 1)
}

test "text is escaped" {
  var column = Column.new(0, 0, 100)
  column.add(:plain, "<a & b>")
  expect column.shapes[0].xml() == "<text class='plain' x='0' y='13'>&lt;a &amp; b&gt;</text>\n"
  expect column.y == 17
}
