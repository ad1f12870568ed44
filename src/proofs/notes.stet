// Why an entry has just one path out through its assemblies.
part of notes

proof fn chain_is_unique(listed: [Entry], mention: Mention, id: Id, path: List<Id>) {
  require is_named(listed, mention, id), is_chain(listed, id, path), path.size <= Size.max_items()
  claim every assembly: Id { path.has(assembly) == has_inside(listed, assembly, mention) }

  prove every other: Id {
    if is_named(listed, mention, other) { other == id }
  }

  prove every other: List<Id> {
    if is_chain(listed, id, other) { other == path }
  } by {
    paths_agree(listed, id, path, other, min(path.size, other.size))
  }
}

proof fn paths_agree(listed: [Entry], id: Id, path: [Id], other: [Id], count: Int) {
  require leads_out(listed, id, path), leads_out(listed, id, other)
  require 0 <= count <= min(path.size, other.size)
  claim every at in 0..count { path[at] == other[at] }

  if count > 0 { paths_agree(listed, id, path, other, count - 1) }
}
