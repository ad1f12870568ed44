// Chooses what has to come off.
//
// A part that's in the way can be removed by itself or inside an assembly, so there may be several
// ways to do a job. This starts by allowing every removal, and then forbids whatever it can.
import ./camera { Camera, Id, Job }
import ./needs { Needs }

// `after` has the positions of the tasks that have to be done before this one.
pub data Task { item: Id, after: List<Size> }

// Returns a task for each removal, in the order of the notes, and then one for arriving at the
// target, which depends on all the others.
pub fn choose(camera: Camera, job: Job) -> List<Task> {
  needs = Needs.new(camera, job)
  var search = Search.new(needs)
  is_free = search.find_free()
  if not is_free[needs.goal()] { fail needs.deadlock(is_free) }

  // Keeping an assembly whole matters more than the number of steps, so it's settled first.
  ids = List.filled_by(camera.items.size, id => Id(id))
  assemblies = ids.filter(id => camera.items[id].kind is :assembly)
  for assembly in assemblies {
    search.try_without(ids.filter(id => camera.items[id].within.has(assembly)))
  }

  // If an assembly has to be opened anyway, it's less work to leave the rest of it on the camera.
  for assembly in assemblies { search.try_without([assembly]) }
  for id in ids { search.try_without([id]) }

  tasks_for(needs, ids.filter(id => search.is_allowed[id]), job)
}

// If a part and an assembly around it both come off, the part goes first, or it could have stayed
// in. So a task only waits for the innermost item that meets each need.
fn tasks_for(needs: Needs, chosen: [Id], job: Job) -> List<Task> {
  var positions = Map<Id, Size>()
  for position, id in chosen { positions[id] = position }

  var tasks = chosen.map(item => Task { item, after: earlier_tasks(needs, item, positions) })
  tasks.push(Task { item: job.target, after: earlier_tasks(needs, needs.goal(), positions) })
  tasks
}

fn earlier_tasks(needs: Needs, item: Id, positions: Map<Id, Size>) -> List<Size> {
  after = needs.lists[item].map(need => {
    met_by =
      need.any_of.first_where(id => positions.has(id)) else panic("the choice meets all needs")
    positions[met_by]
  })

  Set.of(after).keys()
}

// The needs are numbered, so that one trial takes time in proportion to the size of the notes.
type Search {
  is_allowed: List<Bool>,
  need_counts: List<Int>,   // By item.
  meets: List<List<Size>>,  // By item, the needs that its removal meets.
  owners: List<Id>,         // By need, the item that has it.
}

fn Search.new(needs: Needs) -> Search {
  var meets = needs.lists.map(_ => List<Size>()), owners = List<Id>()
  for owner, list in needs.lists {
    for need in list {
      for item in need.any_of { meets[item].push(owners.size) }
      owners.push(owner)
    }
  }

  Search {
    is_allowed: List.filled(needs.lists.size, true),
    need_counts: needs.lists.map(list => Int(list.size)),
    meets,
    owners,
  }
}

// Flags everything that can come off by allowed removals alone. The last flag is the goal's.
fn Search.find_free(self) -> List<Bool> {
  var unmet = copy @need_counts, is_met = List.filled(@owners.size, false)
  var is_free = List.filled(unmet.size, false), ready = List<Id>()
  for item, count in unmet {
    if count == 0 { ready.push(item) }
  }

  while ready.pop() is some(item) {
    if not @is_allowed[item] { continue }
    is_free[item] = true
    for need in @meets[item] {
      if replace(edit is_met[need], true) { continue }
      owner = @owners[need]
      unmet[owner] -= 1
      if unmet[owner] == 0 { ready.push(owner) }
    }
  }

  is_free
}

// Forbids all of these removals, unless the job can't be done without them.
fn Search.try_without(edit self, items: [Id]) {
  dropped = items.filter(item => @is_allowed[item])
  if dropped.is_empty() { return }

  for item in dropped { @is_allowed[item] = false }
  if @find_free().last() == true { return }
  for item in dropped { @is_allowed[item] = true }
}
