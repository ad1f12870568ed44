// Chooses what has to come off.
//
// A part that's in the way can be removed by itself or inside an assembly, so there may be several
// ways to do a job. This starts by allowing every removal, and then forbids whatever it can.
part proofs/selection

import ./camera { Camera, Id, Job }
import ./necessity {
  has_no_spare_opening, has_no_spare_removal, has_target, is_inside, opens, opens_no_more,
}
import ./needs { Need, Needs, is_met_before, is_real }
import ./safety { is_safe }

// A task is to remove the item, or else to stop at it. `after` has the positions of the tasks that
// have to be done before this one.
pub data Task { item: Id, is_stop: Bool = false, after: List<Size> }

pub spec fn removals_in(tasks: [Task]) -> [Id] {
  tasks.filter(task => not task.is_stop).map(task => task.item)
}

// Returns a task for each removal, in the order of the notes, and then a stop for each target
// that's only reached. A target that's taken needs none, as its stop directly follows its removal.
pub fn choose(camera: Camera, job: Job) -> List<Task> {
  claim if fails {
    every order: List<Id> { not is_safe(camera, job, order) }
  }

  claim if succeeds { has_no_spare_removal(camera, job, removals_in(result)) }
  claim if succeeds { has_no_spare_opening(camera, job, removals_in(result)) }

  needs = Needs.new(camera, job)
  var search = Search.new(camera, job, needs)
  is_free = search.find_free()
  if not is_free[needs.goal()] { fail needs.deadlock(is_free) }

  // Keeping an assembly whole matters more than the number of steps, so it's settled first. Those
  // that a target is in are opened whatever comes off, so nothing is given up for them.
  ids = List.filled_by(camera.items.size, id => Id(id))
  assemblies = ids.filter(id => camera.items[id].kind is :assembly)
  for at, assembly in assemblies {
    // Any order that opens no more than the plan does is still allowed after this loop.
    invariant search.is_for(camera, job) and only_keeps_whole(camera, job, search.is_allowed)
    invariant every done in assemblies[..at] { is_settled(camera, job, search.is_allowed, done) }

    contents = ids.filter(id => camera.items[id].within.has(assembly))
    prove every id: Id { contents.has(id) == is_inside(camera, id, assembly) }
    if not job.has_target_in(camera, assembly) { search.try_without(contents) }
    prove is_settled(camera, job, search.is_allowed, assembly)
  }

  // An assembly that has to be opened anyway stays where it is if it can. Outer ones go first, as
  // lifting one out takes the inner ones with it.
  spec unopened = search.is_allowed
  opened = assemblies.filter(assembly => {
    ids.any(id => search.is_allowed[id] and camera.items[id].within.has(assembly))
  })

  for assembly in opened.sorted_by(id => camera.items[id].within.size) {
    search.try_without([assembly])
  }

  for at, id in ids {
    invariant search.is_for(camera, job) and allows_no_more(search.is_allowed, unopened)
    invariant every done in 0..at {
      if search.is_allowed[done] { is_needed(camera, job, search.is_allowed, done) }
    }

    search.try_without([id])
  }

  chosen = ids.filter(id => search.is_allowed[id])

  proof no_removal_is_spare(camera, job, search.is_allowed, chosen)
  proof no_opening_is_spare(camera, job, unopened, chosen)
  tasks_for(camera, job, needs, chosen)
}

fn tasks_for(camera: Camera, job: Job, needs: Needs, chosen: [Id]) -> List<Task> {
  claim removals_in(result) == chosen

  var positions = Map<Id, Size>()
  for position, id in chosen { positions[id] = position }

  var tasks =
    chosen.map(item => Task { item, after: earlier_tasks(camera, needs.lists[item], positions) })
  for at, target in job.targets {
    if target.is_taken { continue }

    // If it has to come off for another target's sake, she reaches it first.
    if positions.get(target.item) is some(removal) { tasks[removal].after.insert(0, tasks.size) }
    after = earlier_tasks(camera, needs.by_target[at], positions)
    tasks.push(Task { item: target.item, is_stop: true, after })
  }

  // All that's done in an assembly that opens in place comes before it's lifted out.
  for task in 0..tasks.size {
    for assembly in camera.items[tasks[task].item].within {
      if not camera.items[assembly].opens_in_place { break }
      if positions.get(assembly) is some(lift) { _ = tasks[lift].after.push_unique(task) }
    }
  }

  proof removals_are_the_chosen(tasks, chosen)
  tasks
}

// A part and assemblies around it may all come off, and a need is met by whichever goes first. One
// that's opened on the bench goes before what's in it, and one that opens in place goes after.
fn earlier_tasks(camera: Camera, needs: [Need], positions: Map<Id, Size>) -> List<Size> {
  after = needs.map(need => {
    removed = need.any_of.filter(id => positions.has(id))
    met_by = removed.last_where(id => not camera.items[id].opens_in_place)
      else removed.first()
      else panic("the choice meets all needs")
    positions[met_by]
  })

  Set.of(after).keys()
}

// The needs are numbered, so that one trial takes time in proportion to the size of the notes.
type Search {
  is_allowed: List<Bool>,
  need_counts: List<Int>,   // By item.
  meets: List<List<Size>>,  // By item, the needs that its removal meets.
  owners: List<Id>,         // By need, the item that has it.
  camera: ProofOnly<Camera>,
  job: ProofOnly<Job>,
}
  claim @is_allowed.size == @need_counts.size == @meets.size == @camera.items.size + 1
  claim every item, count in @need_counts { count == @owners.count(owner => owner == item) }
  claim are_real(@camera, @job, @meets, @owners)

fn Search.new(camera: Camera, job: Job, needs: Needs) -> Search {
  proved require needs.lists.size == camera.items.size + 1
  proved require every owner, list in needs.lists {
    every need in list { is_real(camera, job, owner, need) }
  }

  claim result.camera == camera and result.job == job and result.is_allowed.all(each => each)

  var meets = needs.lists.map(_ => List<Size>()), owners = List<Id>()
  spec var numbered = List<Need>()
  for owner, list in needs.lists {
    for at, need in list {
      invariant meets.size == needs.lists.size
        and are_numbered(camera, job, numbered, meets, owners)
      invariant every item in 0..needs.lists.size {
        owners.count(each => each == item)
          == if item < owner { needs.lists[item].size } else if item == owner { at } else { 0 }
      }

      for done, item in need.any_of {
        invariant every id in need.any_of[..done] { id < meets.size and meets[id].has(owners.size) }

        meets[item].push(owners.size)
      }

      owners.push(owner)
      spec numbered = numbered + [need]
    }
  }

  Search {
    is_allowed: List.filled(needs.lists.size, true),
    need_counts: needs.lists.map(list => Int(list.size)),
    meets,
    owners,
    camera: proof_only(camera),
    job: proof_only(job),
  }
}

// Flags everything that can come off by allowed removals alone. The last flag is the goal's.
fn Search.find_free(self) -> List<Bool> {
  claim result.size == @is_allowed.size
  claim every order: List<Id> {
    if is_safe(@camera, @job, order) and uses_only(order, @is_allowed) { result.last() == true }
  }

  var unmet = copy @need_counts, is_met = List.filled(@owners.size, false)
  var is_free = List.filled(unmet.size, false), ready = List<Id>()
  for item, count in unmet {
    invariant every other in 0..item { unmet[other] != 0 or ready.has(other) }

    if count == 0 { ready.push(item) }
  }

  while ready.pop() is some(item) {
    invariant is_free.size == unmet.size == @meets.size and is_met.size == @owners.size
    invariant every other, count in unmet { count == unmet_count(@owners, is_met, other) }
    invariant every other, count in unmet {
      if count == 0 and @is_allowed[other] { is_free[other] or ready.has(other) }
    }

    invariant every other, list in @meets {
      if is_free[other] {
        every each in list { is_met.get(each) == true }
      }
    }

    if not @is_allowed[item] { continue }
    is_free[item] = true
    for at, need in @meets[item] {
      invariant every other, list in @meets {
        if is_free[other] and other != item {
          every each in list { is_met.get(each) == true }
        }
      }

      invariant every each in @meets[item][..at] { is_met.get(each) == true }

      spec before = is_met
      if replace(edit is_met[need], true) { continue }
      proof one_more_is_met(@owners, before, need)
      owner = @owners[need]
      unmet[owner] -= 1
      if unmet[owner] == 0 { ready.push(owner) }
    }
  }

  prove is_closed(@meets, @owners, @is_allowed, is_free) by { all_met_leaves_none(@owners, is_met) }
  prove every order: List<Id> {
    if is_safe(@camera, @job, order) and uses_only(order, @is_allowed) { is_free.last() == true }
  } by {
    goal_is_free(self, is_free, order)
  }

  is_free
}

// Forbids all of these removals, unless the job can't be done without them.
fn Search.try_without(edit self, items: [Id]) {
  proved require @is_allowed.last() == true, every item in items { item < @camera.items.size }
  claim @is_for(old @camera, old @job) and allows_no_more(@is_allowed, old @is_allowed)
  claim every item in items { not @is_allowed[item] }
    or (@is_allowed == old @is_allowed and every order: List<Id> {
      if is_safe(@camera, @job, order) and uses_only(order, @is_allowed) {
        any id in order { items.has(id) }
      }
    })

  claim every id, flag in @is_allowed { items.has(id) or flag == (old @is_allowed)[id] }

  dropped = items.filter(item => @is_allowed[item])
  if dropped.is_empty() { return }

  for item in dropped { @is_allowed[item] = false }
  if @find_free().last() == true { return }
  for item in dropped { @is_allowed[item] = true }
}
