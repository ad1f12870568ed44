import random
import ./coverage { Coverage }
import ./helpers { mistake_in }

test "every keyword is read" {
  notes = parse("""
    # A comment.
    camera Kestrel 35

    assembly lens
      side front
      in lens board
      opens in place
      covers shutter, flash wire
      covers shim
    screws lens screws
      count 3
      holds lens
      note Use a #00 driver.
      loosens in place
    """)
  expect notes.title == "Kestrel 35"
  expect notes.entries == [
    Entry {
      name: "lens",
      line: 4,
      kind: :assembly,
      side: :front,
      inside: Mention { name: "lens board", line: 6 },
      opens_in_place: true,
      covers: [
        Mention { name: "shutter", line: 8 },
        Mention { name: "flash wire", line: 8 },
        Mention { name: "shim", line: 9 },
      ],
    },
    Entry {
      name: "lens screws",
      line: 10,
      kind: :screws,
      count: 3,
      holds: [Mention { name: "lens", line: 12 }],
      loosens_in_place: true,
      note_lines: ["Use a #00 driver."],
    },
  ]
}

test "case, spacing and line endings don't matter" {
  expect parse("\u{feff}Part\t top   cover \r\nSIDE Top\r\n") == parse("part top cover\nside top")
}

test "a single screw needs no count" { expect parse("screw a").entries[0].count == 1 }

test "a mistake names its line" {
  expect mistake_in("side top") == "1: expected camera, part, assembly, screw, screws or small"
  expect mistake_in("\npart") == "2: expected something after \"part\""
  expect mistake_in("part a\u{1b}[2J") == "1: this line has a control character"
  expect mistake_in("part a, b") == "1: a name can't have a comma, since commas separate names"
  expect mistake_in("part a\ncovers b,") == "2: a name is missing beside a comma"
  expect mistake_in("part a\ncover b") == "2: \"cover\" isn't a keyword"
  expect mistake_in("part a\nside up") == "2: a side is top, bottom, front, back, left or right"
  expect mistake_in("part a\ncount 2") == "2: only screws and small parts have a count"
  expect mistake_in("screw a\nin b") == "2: screws go with what they hold, so leave out \"in\""
  expect mistake_in("part a\nopens in place") == "2: only an assembly can be opened"
  expect mistake_in("assembly a\nopens later") == "2: expected \"opens in place\""
}

test "screws may loosen in place, however that's spaced or repeated" {
  kind = each("screw", "screws")
  lines = each("loosens in place", " Loosens \t In  PLACE ", "loosens in place\nloosens in place")
  expect parse("{kind} a\n{lines}\n{kind} b").entries.map(entry => entry.loosens_in_place)
    == [true, false]
}

test "nothing else loosens, and screws loosen in no other way" {
  expect mistake_in("{each("part", "assembly", "small")} a\nloosens in place")
    == "2: only screws can be loosened"
  expect mistake_in("screw a\nloosens {each("a little", "in", "in place only")}")
    == "2: expected \"loosens in place\""
  expect mistake_in("screw a\nloosens") == "2: expected something after \"loosens\""
}

test "a line can't hide behind an unusual line break" {
  line_break = each("\r", "\u{b}", "\u{c}", "\u{85}", "\u{2028}", "\u{2029}")
  before = each("note Careful.", "# Careful.", "camera Kestrel", "part lid")
  expect mistake_in("part a\n{before}{line_break}covers b")
    == "2: this line has a line break that isn't a plain newline"
  expect parse("part a\n{line_break}\n{before}{line_break}\ncovers b") succeeds
}

test "a count is a positive whole number" {
  count = each("0", "-1", "2.5", "two", "99999999999999999999")
  expect mistake_in("screws a\ncount {count}") == "2: a count is a whole number from 1 up"
}

test "a second value never silently replaces the first" {
  expect mistake_in("camera a\ncamera b") == "2: the camera already has a name"
  expect mistake_in("part a\nside top\nside back") == "3: \"a\" already has a side"
  expect mistake_in("screw a\ncount 2") == "2: \"a\" already has a count"
  expect mistake_in("part a\nin b\nin c") == "3: \"a\" is already in an assembly"
}

const first_lines: List<Text> = ["part a", "ASSEMBLY a", "screw a", "Screws a", "small a"]
const other_lines: List<Text> = ["note a", "Note a", "note a", "covers a", "# note a", ""]

test "indentation changes nothing, except that a note can't run on into an entry or a title" {
  var seen = Coverage()
  for seed in 0..3000 {
    var rng = random.new(seed)
    var lines = List.filled_by(rng.between(2, 10), at => {
      choices = if at == 0 or rng.chance(0.4) { first_lines } else { other_lines }
      choices[rng.below(choices.size)]
    })

    lines.insert(rng.below(lines.size + 1), "camera a")
    indents = lines.map(_ => List.filled_by(rng.below(4), _ => [" ", "\t"][rng.below(2)]).join(""))
    indented = List.filled_by(lines.size, at => indents[at] + lines[at])
    text = indented.join(if rng.chance(0.5) { "\n" } else { "\r\n" })

    run_on = List.filled_by(lines.size, at => at).first_where(at => {
      entry = lines[..at].find_last_where(line => first_lines.has(line)) else return false
      not other_lines.has(lines[at])
        and lines[at - 1].lower_ascii() == "note a"
        and indents[at].size > indents[entry].size
    })

    if run_on is some(at) {
      expect mistake_in(text).starts_with("{at + 1}: this looks like more of the note above")
      seen.add(lines[at])
    } else {
      expect parse(text) == parse(lines.join("\n"))
      seen.add("accepted")
    }
  }

  // Each line that starts an entry or names the camera was refused somewhere.
  seen.expect_just(first_lines + ["camera a", "accepted"], at_least: 50)
}

test "a line that runs on is called that, whatever else is wrong with it" {
  line = each("small spring, under it.", "camera will jam.")
  expect mistake_in("camera a\npart b\nnote c\n {line}").starts_with("4: this looks like more")
}

test "a no-break space indents a line, and a byte order mark doesn't" {
  expect mistake_in("\u{feff}part a\nnote b\n\u{a0}small c").starts_with("3: this looks like more")
  expect parse("\u{feff}\u{a0}part a\nnote b\n small c") succeeds
}
