// Turns the notes into a Camera: looks up the names, and works out what's inside what.
part proofs/notes

import ./camera { Camera, Id, Item, Link, Relation, Side, name_key }
import ./entries { Entry, Mention, Mistake }
import ./fidelity {
  has_all_held, has_inside, has_links_from, is_chain, is_faithful, is_item_for, is_mentioned,
  is_named, is_only_one_with, key_of, leads_out,
}
import ./safety { is_possible }

type Index { entries: [Entry], ids: Map<Text, Id> }
  claim every key, id in @ids { is_only_one_with(@entries, key, id) }

pub fn parse(text: Str) -> Camera {
  claim if succeeds {
    entries.parse(text) returns written and is_faithful(written.entries, result)
  }

  claim if succeeds {
    every link in result.links { is_possible(result, link) }
  }

  notes = entries.parse(text)
  build(notes.title, notes.entries)
}

fn build(title: Text?, listed: [Entry]) -> Camera {
  claim if succeeds { is_faithful(listed, result) }
  claim if succeeds {
    every link in result.links { is_possible(result, link) }
  }

  index = Index.new(listed)

  var items = List<Item>()
  for id in 0..listed.size {
    invariant items.size == id and every done, item in items { is_item_for(listed, done, item) }

    items.push(index.item(id))
  }

  var built = Camera { title, items, links: [] }
  for blocker in 0..listed.size {
    invariant every done in 0..blocker { has_links_from(listed, done, built.links) }

    built.links.append(index.links_from(built, blocker))
  }

  built
}

fn mistake(entry: Entry, problem: Str) -> Mistake {
  Mistake { line: entry.line, message: "\"{entry.name}\" {problem}" }
}

fn mistake_at(mention: Mention, problem: Str) -> Mistake {
  Mistake { line: mention.line, message: "\"{mention.name}\" {problem}" }
}

fn Index.new(listed: [Entry]) -> Index {
  claim if succeeds { result.entries == listed }

  var ids = Map<Text, Id>()
  for id, entry in listed {
    invariant every key, done in ids { done < id and key_of(listed[done].name) == key }
    invariant every done in 0..id {
      key_of(listed[done].name) is some(key) and ids.get(key) == done
    }

    key = name_key(entry.name)
    if ids.get(key) is some(first) {
      fail mistake(entry, "already has an entry, on line {listed[first].line}")
    }

    ids[key] = id
  }

  Index { entries: listed, ids }
}

fn Index.find(self, mention: Mention) -> Id {
  claim if succeeds { is_named(@entries, mention, result) }

  @ids.get(name_key(mention.name)) else fail mistake_at(mention, "has no entry")
}

fn Index.item(self, id: Id) -> Item {
  claim if succeeds { is_item_for(@entries, id, result) }

  entry = @entries[id]
  if entry.kind is :screws and entry.count is none {
    fail mistake(entry, "needs a count. For just one, write \"screw\"")
  }

  within = if entry.kind is :screws { @around_screws(id) } else { @around(id) }
  Item {
    name: entry.name,
    kind: entry.kind,
    side: @side_of(id),
    count: entry.count else 1,
    within,
    opens_in_place: entry.opens_in_place,
    loosens_in_place: entry.loosens_in_place,
    note: entry.note_lines.join(" "),
  }
}

// Follows the "in" lines outward from an entry.
fn Index.around(self, id: Id) -> List<Id> {
  claim if succeeds { is_chain(@entries, id, result) }

  var assemblies = Set<Id>(), inner = id
  while @entries[inner].inside is some(mention) {
    invariant inner == (assemblies.keys().last() else id)
    invariant leads_out(@entries, id, assemblies.keys())

    outer = @find(mention)
    if @entries[outer].kind is not :assembly { fail mistake_at(mention, "isn't an assembly") }
    if not assemblies.add(outer) { fail mistake_at(mention, "would be inside itself") }
    inner = outer
  }

  assemblies.keys()
}

// Screws are inside each assembly that has everything they hold inside it.
fn Index.around_screws(self, id: Id) -> List<Id> {
  claim if succeeds { has_all_held(@entries, @entries[id], result) }

  held = @held_by_screws(id)
  var assemblies = @around(held[0])
  spec mentions = @entries[id].holds
  proof chain_is_unique(@entries, mentions[0], held[0], assemblies)
  for at in 1..held.size {
    invariant every assembly: Id {
      assemblies.has(assembly)
        == every done in 0..at { has_inside(@entries, assembly, mentions[done]) }
    }

    around_other = @around(held[at])
    proof chain_is_unique(@entries, mentions[at], held[at], around_other)
    assemblies.retain(assembly => around_other.has(assembly))
  }

  assemblies
}

fn Index.held_by_screws(self, id: Id) -> List<Id> {
  claim if succeeds {
    result.size == @entries[id].holds.size
      and every at, mention in @entries[id].holds { is_named(@entries, mention, result[at]) }
  }

  entry = @entries[id]
  if entry.holds.is_empty() { fail mistake(entry, "needs a \"holds\" line") }

  entry.holds.map(mention => {
    held = @find(mention)
    if @entries[held].kind is :screws {
      fail mistake_at(mention, "can't be held by other screws. Write \"covers\"")
    }

    held
  })
}

// Without a side of their own, screws use that of the first thing they hold, and anything else
// uses its assembly's.
fn Index.side_of(self, id: Id) -> Side {
  claim if succeeds and @entries[id].side is some(stated) { result == stated }

  entry = @entries[id]
  if entry.side is some(side) { return side }
  if entry.kind is :screws { return @side_of(@held_by_screws(id)[0]) }

  for assembly in @around(id) {
    if @entries[assembly].side is some(side) { return side }
  }

  fail mistake(entry, "needs a side")
}

fn Index.links_from(self, built: Camera, blocker: Id) -> List<Link> {
  claim if succeeds { has_links_from(@entries, blocker, result) }
  claim if succeeds {
    every link in result { is_mentioned(@entries, link) and is_possible(built, link) }
  }

  entry = @entries[blocker]
  covering = entry.covers.map(mention => @link(built, blocker, :covers, mention))
  holding = entry.holds.map(mention => @link(built, blocker, :holds, mention))
  covering + holding
}

fn Index.link(self, built: Camera, blocker: Id, relation: Relation, mention: Mention) -> Link {
  claim if succeeds { is_possible(built, result) }
  claim if succeeds {
    result.blocker == blocker
      and result.relation == relation
      and is_named(@entries, mention, result.blocked)
  }

  blocked = @find(mention)
  item = built.items[blocker]
  if blocked == blocker { fail mistake_at(mention, "can't be in its own way") }
  if built.carries(blocker, blocked) or built.carries(blocked, blocker) {
    fail mistake_at(mention, "and \"{item.name}\" can't block each other, as one is in the other")
  }

  // Otherwise the assembly could be lifted out whole while its fastener still held something.
  if relation is :holds
      and item.within.first_where(outer => not built.carries(outer, blocked)) is some(home) {
    assembly = built.items[home].name
    fail mistake_at(mention, "is outside \"{assembly}\", so nothing in there can hold it")
  }

  Link { blocker, relation, blocked }
}
