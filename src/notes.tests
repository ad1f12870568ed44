import ./helpers { mistake_in }
import ./model { Tie }
import ./rigs

const nested = """
  assembly board
    side front
  assembly shutter
    in board
  part blades
    in shutter
    side back
  part lever
    in board
  """

test "names are matched whatever their case, and may come later" {
  parsed = parse("part Cover\nside top\ncovers METER\nholds meter\npart meter\nside back")
  expect parsed.links == [
    Link { blocker: 0, relation: :covers, blocked: 1 },
    Link { blocker: 0, relation: :holds, blocked: 1 },
  ]
  expect parsed.find(" cover ") == 0 and parsed.find("lid") is none
}

test "an item knows its assemblies, and takes the nearest side" {
  items = parse(nested).items
  expect items[2].within == [1, 0] and items[2].side == :back
  expect items[3].within == [0] and items[3].side == :front
}

fn screw_holding(names: Str) -> Item { parse("{nested}\nscrew s\nholds {names}").items[4] }

test "screws are inside the assemblies that have all they hold" {
  expect screw_holding("blades").within == [1, 0]
  expect screw_holding("shutter").within == [0]
  expect screw_holding("blades, lever").within == [0]
  expect screw_holding("blades, board").within.is_empty()
  expect screw_holding("blades, lever").side == :back
}

test "names have to make sense" {
  expect mistake_in("part a;part A") == "2: \"A\" already has an entry, on line 1"
  expect mistake_in("part a;side top;covers b") == "3: \"b\" has no entry"
  expect mistake_in("part a;side top;part b;in a") == "4: \"a\" isn't an assembly"
  expect mistake_in("assembly a;in a") == "2: \"a\" would be inside itself"
  expect mistake_in("assembly a;in b;assembly b;in a") == "2: \"b\" would be inside itself"
}

test "nothing is guessed" {
  expect mistake_in("part a") == "1: \"a\" needs a side"
  expect mistake_in("screw s") == "1: \"s\" needs a \"holds\" line"
  expect mistake_in("screws s") == "1: \"s\" needs a count. For just one, write \"screw\""
}

test "impossible links are refused" {
  expect mistake_in("part a;side top;covers a") == "3: \"a\" can't be in its own way"
  expect mistake_in("screw s;holds s") == "2: \"s\" can't be held by other screws. Write \"covers\""
  expect mistake_in("assembly a;side top;covers b;part b;in a")
    == "3: \"b\" and \"a\" can't block each other, as one is in the other"
  expect mistake_in("assembly a;side top;part b;in a;covers a")
    == "5: \"a\" and \"b\" can't block each other, as one is in the other"
  expect mistake_in("assembly a;side top;small clip;in a;holds b;part b;side top")
    == "5: \"b\" is outside \"a\", so nothing in there can hold it"
}

test "a random camera is read back as it was written" {
  for seed, unmarked in rigs.assorted(600) {
    rig = rigs.with_grub_screws(unmarked, seed)
    parsed = parse(rig.notes())
    expect parsed.items.size == rig.things.size
    for id, thing in rig.things {
      item = parsed.items[id]
      expect item.kind.name == if thing.is_screw() { "screws" } else { thing.kind }
      expect item.within.map(outer => Int(outer)) == rig.outward(id)[1..]
      expect item.side.name == thing.side and item.count == thing.count
      expect item.opens_in_place == thing.opens_in_place
      expect item.loosens_in_place == thing.loosens_in_place
    }

    ties = parsed.links.map(link => {
      Tie { verb: link.relation.name, from: link.blocker, to: link.blocked }
    })

    expect Set.of(ties) == Set.of(rig.ties)
  }
}
