// Splits the notes into entries. Each line is a keyword and a value. Indentation means nothing,
// except that it gives away a note that runs on to a second line.
part proofs/entries

import unicode
import ./camera { Count, Kind, Side }

pub data Mistake { line: Int, message: Text }

// A name as it's written, before anything has looked it up.
pub data Mention { name: Text, line: Int }

pub data Entry {
  name: Text,
  line: Int,
  kind: Kind,
  side: Side? = none,
  count: Count? = none,
  inside: Mention? = none,
  covers: List<Mention> = [],
  holds: List<Mention> = [],
  opens_in_place: Bool = false,
  loosens_in_place: Bool = false,
  note_lines: List<Text> = [],
}

pub data Notes { title: Text? = none, entries: List<Entry> = [] }

type Line { number: Int, keyword: Text, value: Text }

// A line names the camera, starts an entry, or adds a detail to the entry above it.
type Role = title | entry(Kind) | detail

// The entries share out the lines, in order. Only the camera's name may come before the first.
pub spec fn is_read(text: [Str], listed: [Entry]) -> Bool {
  (every line in lines_in(text, 0, listed.first().map(entry => entry.line - 1) else text.size) {
    line.keyword == "camera"
  })
    and every at, entry in listed {
      end = listed.get(at + 1).map(next => next.line - 1) else text.size
      1 <= entry.line <= end <= text.size and is_made_of(entry, lines_in(text, entry.line - 1, end))
    }
}

// The first line starts the entry, and the others give it all of its links and its assembly.
spec fn is_made_of(entry: Entry, lines: [Line]) -> Bool {
  opaque
  first = lines.first() else return false
  kind_of(first) == entry.kind
    and first.value == entry.name
    and (every line in lines[1..] { kind_of(line) is none })
    and entry.covers == lines.flat_map(line => mentions_after("covers", line))
    and entry.holds == lines.flat_map(line => mentions_after("holds", line))
    and (entry.inside is none) == (every line in lines { line.keyword != "in" })
    and (every line in lines {
      line.keyword != "in" or entry.inside is some(outer) and outer.name == line.value
    })
    and entry.opens_in_place == (any line in lines { line.keyword == "opens" })
    and entry.loosens_in_place == any line in lines { line.keyword == "loosens" }
}

spec fn kind_of(line: Line) -> Kind? {
  match line.keyword {
    "part" => :part
    "assembly" => :assembly
    "screw" | "screws" => :screws
    "small" => :small
    else => none
  }
}

spec fn mentions_after(keyword: Str, line: Line) -> [Mention] {
  if line.keyword == keyword and line.mentions() returns named { named } else { [] }
}

// The lines in this range of positions, without blanks and comments.
spec fn lines_in(text: [Str], from: Int, to: Int) -> [Line] {
  range_list(from, to).flat_map(at => line_at(text, at))
}

spec fn line_at(text: [Str], at: Int) -> [Line] {
  opaque
  if 0 <= at < text.size <= Size.max_items() and split_line(at + 1, text[at]) returns some(line) {
    [line]
  } else {
    []
  }
}

pub fn parse(text: Str) -> Notes {
  claim if succeeds { is_read(text.lines(), result.entries) }

  var notes = Notes {}, last_note: Int? = none  // The number of the latest "note" line.
  lines = text.lines()
  for index, written in lines {
    // The entries so far share out the lines so far.
    invariant is_read_to(lines, notes.entries, index)

    spec before = notes.entries
    if split_line(index + 1, written) is some(line) {
      if last_note == line.number - 1 {
        line.refuse_run_on(lines, notes.entries[notes.entries.size - 1])
      }

      notes.add(line)
      if line.keyword == "note" { last_note = line.number }
      proof line_is_read(lines, before, notes.entries, index, line)
    } else {
      proof blank_is_read(lines, before, index)
    }
  }

  notes
}

// This line is directly below a note of this entry. If it's the rest of that note, and only happens
// to start with a keyword, it mustn't become an entry or the camera's name.
fn Line.refuse_run_on(self, lines: [Str], entry: Entry) {
  if @role() is :detail { return }
  if indent_of(lines[@number - 1]) > indent_of(lines[entry.line - 1]) {
    advice = "Start it with \"note\", or leave a blank line above it"
    fail @mistake("this looks like more of the note above. {advice}")
  }
}

fn indent_of(written: Str) -> Int {
  unicode.split_prefix_where(written, c => c.is_space()).0.char_count()
}

fn Notes.add(edit self, line: Line) {
  claim if succeeds { is_added(old @entries, line, @entries) }

  match line.role() {
    :title => {
      if @title is not none { fail line.mistake("the camera already has a name") }
      @title = line.value
    }
    :entry(kind) => @entries.push(line.entry(kind))
    :detail => {
      if @entries.is_empty() {
        fail line.mistake("expected camera, part, assembly, screw, screws or small")
      }

      @entries[@entries.size - 1].add_detail(line)
    }
  }
}

// Returns none for a blank line or a comment.
fn split_line(number: Int, written: Str) -> Line? {
  claim if succeeds and result is some(found) { found.number == number }
  claim if succeeds {
    all_words = unicode.words(written)
    match result {
      some(found) => all_words.size > 1
        and found.keyword == all_words[0].lower_ascii()
        and found.value == all_words[1..].join(" ")
      none => all_words.is_empty() or all_words[0].starts_with("#")
    }
  }

  words = unicode.words(written)
  keyword = try words.first()

  // An editor may show two lines here, and a note or a comment would swallow the second.
  if unicode.trim(written).char_list().any(c => is_line_break(c)) {
    fail Mistake { line: number, message: "this line has a line break that isn't a plain newline" }
  }

  if keyword.starts_with("#") { return none }

  line = Line { number, keyword: keyword.lower_ascii(), value: words[1..].join(" ") }
  if words.any(word => word.char_list().any(c => c.is_unsafe_to_print())) {
    fail line.mistake("this line has a control character")
  }

  if line.value.is_empty() { fail line.mistake("expected something after \"{keyword}\"") }
  line
}

fn is_line_break(c: Char) -> Bool {
  c is '\r' | '\u{b}' | '\u{c}' | '\u{85}' | '\u{2028}' | '\u{2029}'
}

fn Line.role(self) -> Role {
  if @keyword == "camera" { return :title }
  if @keyword == "screw" { return :entry(:screws) }
  if Kind.from_name(@keyword) is some(kind) { :entry(kind) } else { :detail }
}

fn Line.mistake(self, message: Str) -> Mistake { Mistake { line: @number, message } }

fn Line.entry(self, kind: Kind) -> Entry {
  if @value.has(',') {
    fail @mistake("a name can't have a comma, since commas separate names")
  }

  Entry { name: @value, line: @number, kind, count: if @keyword == "screw" { 1 } else { none } }
}

fn Line.mentions(self) -> List<Mention> {
  claim if succeeds {
    result.size == @value.parts(',').size
      and every at, written in @value.parts(',') { result[at].name == written.trim() }
  }

  names = @value.split(',').map(name => name.trim())
  if names.any(name => name.is_empty()) { fail @mistake("a name is missing beside a comma") }
  names.map(name => Mention { name, line: @number })
}

fn Entry.add_detail(edit self, line: Line) {
  claim if succeeds { gains(old self, line, self) }

  match line.keyword {
    "side" => {
      if @side is not none { fail line.mistake("\"{@name}\" already has a side") }
      @side = Side.from_name(line.value.lower_ascii())
        else fail line.mistake("a side is top, bottom, front, back, left or right")
    }
    "count" => {
      if not @kind.is_tiny {
        fail line.mistake("only screws and small parts have a count")
      }

      if @count is not none { fail line.mistake("\"{@name}\" already has a count") }
      @count = parse_count(line.value) else fail line.mistake("a count is a whole number from 1 up")
    }
    "in" => {
      if @kind is :screws {
        fail line.mistake("screws go with what they hold, so leave out \"in\"")
      }

      if @inside is not none { fail line.mistake("\"{@name}\" is already in an assembly") }
      @inside = Mention { name: line.value, line: line.number }
    }
    "opens" => {
      if line.value.lower_ascii() != "in place" { fail line.mistake("expected \"opens in place\"") }
      if @kind is not :assembly { fail line.mistake("only an assembly can be opened") }
      @opens_in_place = true
    }
    "loosens" => {
      if line.value.lower_ascii() != "in place" {
        fail line.mistake("expected \"loosens in place\"")
      }

      if @kind is not :screws { fail line.mistake("only screws can be loosened") }
      @loosens_in_place = true
    }
    "covers" => @covers.append(line.mentions())
    "holds" => @holds.append(line.mentions())
    "note" => @note_lines.push(line.value)
    else => fail line.mistake("\"{line.keyword}\" isn't a keyword")
  }
}

fn parse_count(text: Str) -> Count? { Count.of(try text.to_int()) }
