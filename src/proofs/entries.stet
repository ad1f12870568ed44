// Why reading one more line keeps the entries true to the text.
part of entries

spec fn is_read_to(text: [Str], listed: [Entry], stop: Int) -> Bool {
  (every line in lines_in(text, 0, listed.first().map(entry => entry.line - 1) else stop) {
    line.keyword == "camera"
  })
    and every at, entry in listed {
      end = listed.get(at + 1).map(next => next.line - 1) else stop
      1 <= entry.line <= end <= stop and is_made_of(entry, lines_in(text, entry.line - 1, end))
    }
}

spec fn is_added(before: [Entry], line: Line, after: [Entry]) -> Bool {
  if kind_of(line) is not none {
    after.size == before.size + 1
      and after[..before.size] == before
      and after[before.size].line == line.number
      and is_made_of(after[before.size], [line])
  } else if before.is_empty() {
    after.is_empty() and line.keyword == "camera"
  } else {
    last = before.size - 1
    after.size == before.size
      and after[..last] == before[..last]
      and gains(before[last], line, after[last])
  }
}

spec fn gains(before: Entry, line: Line, after: Entry) -> Bool {
  after.line == before.line
    and after.kind == before.kind
    and after.name == before.name
    and after.covers == before.covers + mentions_after("covers", line)
    and after.holds == before.holds + mentions_after("holds", line)
    and after.opens_in_place == (before.opens_in_place or line.keyword == "opens")
    and after.loosens_in_place == (before.loosens_in_place or line.keyword == "loosens")
    and if line.keyword == "in" {
      before.inside is none and after.inside is some(outer) and outer.name == line.value
    } else {
      after.inside == before.inside
    }
}

proof fn detail_is_read(before: Entry, lines: [Line], line: Line, after: Entry) {
  require is_made_of(before, lines), kind_of(line) is none, gains(before, line, after)
  claim is_made_of(after, lines + [line])
}

proof fn one_more_line(text: [Str], stop: Int) {
  claim every from in 0..=stop {
    lines_in(text, from, stop + 1) == lines_in(text, from, stop) + line_at(text, stop)
  }
}

proof fn blank_is_read(text: [Str], listed: [Entry], stop: Size) {
  require is_read_to(text, listed, stop), line_at(text, stop).is_empty()
  claim is_read_to(text, listed, stop + 1)

  one_more_line(text, stop)
}

proof fn line_is_read(text: [Str], before: [Entry], after: [Entry], stop: Size, line: Line) {
  require is_read_to(text, before, stop), line_at(text, stop) == [line], line.number == stop + 1
  require is_added(before, line, after)
  claim is_read_to(text, after, stop + 1)

  one_more_line(text, stop)
  if kind_of(line) is none and before.last() is some(last) {
    detail_is_read(last, lines_in(text, last.line - 1, stop), line, after[before.size - 1])
  }
}
