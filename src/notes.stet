// Turns the notes into a Camera: looks up the names, and works out what's inside what.
import ./camera { Camera, Id, Item, Link, Relation, Side, name_key }
import ./entries { Entry, Mention, Mistake }

type Index { entries: [Entry], ids: Map<Text, Id> }

pub fn parse(text: Str) -> Camera {
  notes = entries.parse(text)
  index = Index.new(notes.entries)

  var items = List<Item>()
  for id, entry in notes.entries {
    if entry.kind is :screws and entry.count is none {
      fail mistake(entry, "needs a count. For just one, write \"screw\"")
    }

    within = if entry.kind is :screws { index.around_screws(id) } else { index.around(id) }
    items.push(Item {
      name: entry.name,
      kind: entry.kind,
      side: index.side_of(id),
      count: entry.count else 1,
      within,
      opens_in_place: entry.opens_in_place,
      remark: entry.remarks.join(" "),
    })
  }

  var result = Camera { title: notes.title, items, links: [] }
  for blocker, entry in notes.entries {
    for mention in entry.covers {
      result.links.push(index.link(result, blocker, :covers, mention))
    }

    for mention in entry.holds {
      result.links.push(index.link(result, blocker, :holds, mention))
    }
  }

  result
}

fn mistake(entry: Entry, problem: Str) -> Mistake {
  Mistake { line: entry.line, message: "\"{entry.name}\" {problem}" }
}

fn mistake_at(mention: Mention, problem: Str) -> Mistake {
  Mistake { line: mention.line, message: "\"{mention.name}\" {problem}" }
}

fn Index.new(listed: [Entry]) -> Index {
  var ids = Map<Text, Id>()
  for id, entry in listed {
    key = name_key(entry.name)
    if ids.get(key) is some(first) {
      fail mistake(entry, "already has an entry, on line {listed[first].line}")
    }

    ids[key] = id
  }

  Index { entries: listed, ids }
}

fn Index.find(self, mention: Mention) -> Id {
  @ids.get(name_key(mention.name)) else fail mistake_at(mention, "has no entry")
}

// Follows the "in" lines outward from an entry.
fn Index.around(self, id: Id) -> List<Id> {
  var assemblies = Set<Id>(), inner = id
  while @entries[inner].inside is some(mention) {
    outer = @find(mention)
    if @entries[outer].kind is not :assembly { fail mistake_at(mention, "isn't an assembly") }
    if not assemblies.add(outer) { fail mistake_at(mention, "would be inside itself") }
    inner = outer
  }

  assemblies.keys()
}

// Screws are inside each assembly that has everything they hold inside it.
fn Index.around_screws(self, id: Id) -> List<Id> {
  held = @held_by_screws(id)
  var assemblies = @around(held[0])
  for other in held[1..] {
    around_other = @around(other)
    assemblies.retain(assembly => around_other.has(assembly))
  }

  assemblies
}

fn Index.held_by_screws(self, id: Id) -> List<Id> {
  entry = @entries[id]
  if entry.holds.is_empty() { fail mistake(entry, "needs a \"holds\" line") }

  entry.holds.map(mention => {
    held = @find(mention)
    if @entries[held].kind is :screws {
      fail mistake_at(mention, "can't be held by other screws. Write \"covers\"")
    }

    held
  })
}

// Without a side of their own, screws use that of the first thing they hold, and anything else
// uses its assembly's.
fn Index.side_of(self, id: Id) -> Side {
  entry = @entries[id]
  if entry.side is some(side) { return side }
  if entry.kind is :screws { return @side_of(@held_by_screws(id)[0]) }

  for assembly in @around(id) {
    if @entries[assembly].side is some(side) { return side }
  }

  fail mistake(entry, "needs a side")
}

fn Index.link(self, built: Camera, blocker: Id, relation: Relation, mention: Mention) -> Link {
  blocked = @find(mention)
  item = built.items[blocker]
  if blocked == blocker { fail mistake_at(mention, "can't be in its own way") }
  if built.carries(blocker, blocked) or built.carries(blocked, blocker) {
    fail mistake_at(mention, "and \"{item.name}\" can't block each other, as one is in the other")
  }

  // Otherwise the assembly could be lifted out whole while its fastener still held something.
  if relation is :holds and item.within.first() is some(home) and not built.carries(home, blocked) {
    assembly = built.items[home].name
    fail mistake_at(mention, "is outside \"{assembly}\", so nothing in there can hold it")
  }

  Link { blocker, relation, blocked }
}
