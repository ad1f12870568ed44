// A random test shows little unless the cases that it's about turn up. So it counts them by kind,
// and ends by listing the kinds that it has to have seen.
pub type Coverage { counts: Map<Text, Int> = Map() }

pub fn Coverage.new() -> Coverage { Coverage {} }

pub fn Coverage.add(edit self, kind: Str) { @counts.increment(kind) }

// Each of these kinds turned up often enough, and no other kind turned up at all.
pub fn Coverage.expect_just(self, kinds: List<Text>, at_least: Int) {
  expect @counts.keys().sorted() == kinds.sorted()
  too_rare = kinds.filter(kind => @counts[kind] < at_least)
  expect too_rare == []
}
