// Why the search never misses a way to do the job, and so keeps nothing that could be left out.
part of selection

// The order only has removals that are flagged, and so does the goal, whose flag is the last.
spec fn uses_only(order: [Id], flags: [Bool]) -> Bool {
  flags.last() == true and every id in order { flags.get(id) == true }
}

spec fn stands_for(meets: [List<Size>], number: Int, need: Need) -> Bool {
  every id in need.any_of {
    id < meets.size and any each in meets[id] { each == number }
  }
}

spec fn are_numbered(
  camera: Camera,
  job: Job,
  numbered: [Need],
  meets: [List<Size>],
  owners: [Id],
) -> Bool {
  numbered.size == owners.size and every number, need in numbered {
    is_real(camera, job, owners[number], need) and stands_for(meets, number, need)
  }
}

spec fn are_real(camera: Camera, job: Job, meets: [List<Size>], owners: [Id]) -> Bool {
  every number, owner in owners {
    any need: Need {
      is_real(camera, job, owner, need) and stands_for(meets, number, need)
    }
  }
}

spec fn unmet_count(owners: [Id], is_met: [Bool], item: Int) -> Int {
  range_list(0, owners.size).count(need => owners.get(need) == item and is_met.get(need) != true)
}

proof fn one_more_is_met(owners: [Id], is_met: [Bool], need: Size) {
  require need < is_met.size == owners.size, not is_met[need]
  claim every item: Id {
    unmet_count(owners, is_met.with_item_at(need, true), item)
      == unmet_count(owners, is_met, item) - Int(owners[need] == item)
  }
}

proof fn all_met_leaves_none(owners: [Id], is_met: [Bool]) {
  require is_met.size == owners.size
  claim every item: Id {
    unmet_count(owners, is_met, item) == 0
      or any need, owner in owners { owner == item and not is_met[need] }
  }
}

// Whatever is allowed and isn't free has a need that nothing free meets.
spec fn is_closed(meets: [List<Size>], owners: [Id], is_allowed: [Bool], is_free: [Bool]) -> Bool {
  meets.size == is_allowed.size == is_free.size and every item in 0..meets.size {
    if is_allowed[item] and not is_free[item] {
      any need, owner in owners {
        owner == item and every other, list in meets { not (is_free[other] and list.has(need)) }
      }
    }
  }
}

// Each removal of a safe order is free, since those before it are.
proof fn steps_are_free(search: Search, is_free: [Bool], order: [Id], count: Size) {
  require is_closed(search.meets, search.owners, search.is_allowed, is_free), count <= order.size
  require is_safe(search.camera, search.job, order), uses_only(order, search.is_allowed)
  claim every id in order[..count] { is_free.get(id) == true }

  if count > 0 {
    steps_are_free(search, is_free, order, count - 1)
    off = order[..count - 1]
    item = order[count - 1]

    // Each of its needs was met by an earlier removal, which is free.
    prove every need: Need {
      if is_real(search.camera, search.job, item, need) {
        any id in off { need.any_of.has(id) }
      }
    } by {
      // The item could come off, and no safe order gets around a real need.
      is_met_before(search.camera, search.job, off, item, need)
    }
  }
}

proof fn goal_is_free(search: Search, is_free: [Bool], order: [Id]) {
  require is_closed(search.meets, search.owners, search.is_allowed, is_free)
  require is_safe(search.camera, search.job, order), uses_only(order, search.is_allowed)
  claim is_free.last() == true

  steps_are_free(search, is_free, order, order.size)
}

spec fn Search.is_for(self, camera: Camera, job: Job) -> Bool {
  @camera == camera and @job == job and @is_allowed.last() == true
}

spec fn allows_no_more(flags: [Bool], than: [Bool]) -> Bool {
  flags.size == than.size and every id, flag in flags { not flag or than[id] }
}

spec fn is_needed(camera: Camera, job: Job, is_allowed: [Bool], id: Id) -> Bool {
  every order: List<Id> {
    if is_safe(camera, job, order) and uses_only(order, is_allowed) { order.has(id) }
  }
}

spec fn is_kept_whole(camera: Camera, is_allowed: [Bool], assembly: Id) -> Bool {
  every id, flag in is_allowed { not (flag and is_inside(camera, id, assembly)) }
}

// Nothing is forbidden but the contents of assemblies that stay whole.
spec fn only_keeps_whole(camera: Camera, job: Job, is_allowed: [Bool]) -> Bool {
  every id, flag in is_allowed {
    flag or any assembly, item in camera.items {
      item.kind is :assembly
        and is_inside(camera, id, assembly)
        and not has_target(camera, job, assembly)
        and is_kept_whole(camera, is_allowed, assembly)
    }
  }
}

// The assembly stays whole, or else the job can't be done without opening it.
spec fn is_settled(camera: Camera, job: Job, is_allowed: [Bool], assembly: Id) -> Bool {
  is_kept_whole(camera, is_allowed, assembly) or every order: List<Id> {
    if is_safe(camera, job, order) and uses_only(order, is_allowed) {
      opens(camera, job, order, assembly)
    }
  }
}

proof fn no_removal_is_spare(camera: Camera, job: Job, is_allowed: [Bool], chosen: [Id]) {
  require is_allowed.size == camera.items.size + 1, uses_only(chosen, is_allowed)
  require every id in chosen { is_needed(camera, job, is_allowed, id) }
  claim has_no_spare_removal(camera, job, chosen)
}

proof fn no_opening_is_spare(camera: Camera, job: Job, is_allowed: [Bool], chosen: [Id]) {
  require is_allowed.size == camera.items.size + 1, uses_only(chosen, is_allowed)
  require only_keeps_whole(camera, job, is_allowed)
  require every assembly, item in camera.items {
    if item.kind is :assembly { is_settled(camera, job, is_allowed, assembly) }
  }

  claim has_no_spare_opening(camera, job, chosen)
}

// The tasks are the removals of these items, and then stops.
spec fn are_for(tasks: [Task], chosen: [Id]) -> Bool {
  tasks.size >= chosen.size and every at, task in tasks {
    if at < chosen.size { not task.is_stop and task.item == chosen[at] } else { task.is_stop }
  }
}

proof fn removals_are_the_chosen(tasks: [Task], chosen: [Id]) {
  require are_for(tasks, chosen)
  claim removals_in(tasks) == chosen
}
