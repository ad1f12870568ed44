// Says when a camera has all that its entries say, and nothing else. The rules about safety and
// necessity are stated on the camera, so they'd be worth little without this.
import ./camera { Camera, Id, Item, Link, Relation, name_key }
import ./entries { Entry, Mention }

pub spec fn is_faithful(listed: [Entry], camera: Camera) -> Bool {
  opaque
  camera.items.size == listed.size
    and (every id, item in camera.items { is_item_for(listed, id, item) })
    and (every id in 0..listed.size { has_links_from(listed, id, camera.links) })
    and every link in camera.links { is_mentioned(listed, link) }
}

pub spec fn is_item_for(listed: [Entry], id: Id, item: Item) -> Bool {
  opaque
  entry = listed.get(id) else return false
  item.name == entry.name
    and item.kind == entry.kind
    and item.count == (entry.count else 1)
    and item.opens_in_place == entry.opens_in_place
    and item.loosens_in_place == entry.loosens_in_place
    and (entry.side is none or entry.side == item.side)
    and if entry.kind is :screws {
      has_all_held(listed, entry, item.within)
    } else {
      is_chain(listed, id, item.within)
    }
}

// The path follows the "in" lines outward from the entry, to an assembly that has none.
pub spec fn is_chain(listed: [Entry], id: Id, path: [Id]) -> Bool {
  leads_out(listed, id, path)
    and listed.get(path.last() else id) is some(last)
    and last.inside is none
}

pub spec fn leads_out(listed: [Entry], id: Id, path: [Id]) -> Bool {
  every at, outer in path {
    is_directly_in(listed, if at == 0 { id } else { path[at - 1] }, outer)
  }
}

pub spec fn is_directly_in(listed: [Entry], inner: Id, outer: Id) -> Bool {
  inner < listed.size
    and listed[inner].inside is some(mention)
    and is_named(listed, mention, outer)
    and listed[outer].kind is :assembly
}

// These are just the assemblies that have everything the screws hold inside them.
pub spec fn has_all_held(listed: [Entry], screws: Entry, assemblies: [Id]) -> Bool {
  every assembly: Id {
    assemblies.has(assembly)
      == every mention in screws.holds { has_inside(listed, assembly, mention) }
  }
}

pub spec fn has_inside(listed: [Entry], assembly: Id, mention: Mention) -> Bool {
  opaque
  any id: Id {
    is_named(listed, mention, id)
      and any path: List<Id> { is_chain(listed, id, path) and path.has(assembly) }
  }
}

pub spec fn has_links_from(listed: [Entry], blocker: Id, links: [Link]) -> Bool {
  entry = listed.get(blocker) else return false
  (every mention in entry.covers { has_link(listed, links, blocker, :covers, mention) })
    and every mention in entry.holds { has_link(listed, links, blocker, :holds, mention) }
}

pub spec fn has_link(
  listed: [Entry],
  links: [Link],
  blocker: Id,
  relation: Relation,
  mention: Mention,
) -> Bool {
  any link in links {
    link.blocker == blocker
      and link.relation == relation
      and is_named(listed, mention, link.blocked)
  }
}

pub spec fn is_mentioned(listed: [Entry], link: Link) -> Bool {
  entry = listed.get(link.blocker) else return false
  match link.relation {
    :covers => any mention in entry.covers { is_named(listed, mention, link.blocked) }
    :holds => any mention in entry.holds { is_named(listed, mention, link.blocked) }
  }
}

// This entry has the name, and no other does.
pub spec fn is_named(listed: [Entry], mention: Mention, id: Id) -> Bool {
  opaque
  key_of(mention.name) is some(key) and is_only_one_with(listed, key, id)
}

pub spec fn is_only_one_with(listed: [Entry], key: Str, id: Id) -> Bool {
  id < listed.size and every other, entry in listed { (key_of(entry.name) == key) == (other == id) }
}

// To a proof, this is none if working out the key would run out of memory.
pub fn key_of(name: Str) -> Text? { name_key(name) }
