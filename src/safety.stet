// Says when a list of removals is safe and does the job. It knows nothing of how plans are found,
// so a slip in the planner can't change what counts as safe.
//
// Here, and in choosing and ordering the work, loosening a set of screws counts as removing it.
// Which screws can stay in is only decided afterward, in loosening.stet.
import ./camera { Camera, Id, Job, Link, Stop }

// Nothing comes off twice, or while it's hidden or fastened, and at the end the job is done.
pub spec fn is_safe(camera: Camera, job: Job, removals: [Id]) -> Bool {
  (every at in 0..removals.size { can_come_off(camera, removals[..at], removals[at]) })
    and every target in job.targets {
      is_exposed(camera, removals, target.item)
        and (removals.has(target.item) or not target.is_taken)
    }
}

// Each target has one stop, and there are no others. Every stop comes at a good moment.
pub spec fn has_good_stops(camera: Camera, job: Job, removals: [Id], stops: [Stop]) -> Bool {
  (every target in job.targets { stops.count(stop => stop.target.item == target.item) == 1 })
    and every stop in stops {
      job.targets.has(stop.target) and is_timely(camera, removals, stop)
    }
}

// A target that's taken has only just come off. Any other is uncovered, and hasn't come off.
pub spec fn is_timely(camera: Camera, removals: [Id], stop: Stop) -> Bool {
  if stop.steps_done > removals.size { return false }
  off = removals[..stop.steps_done]
  if stop.target.is_taken { return off.last() == stop.target.item }
  is_exposed(camera, off, stop.target.item) and is_on_its_piece(camera, off, stop.target.item)
}

// The item is still on the body or the bench assembly that it's reached from. It hasn't left, by
// itself or in an assembly that opens in place.
spec fn is_on_its_piece(camera: Camera, off: [Id], item: Id) -> Bool {
  found = camera.items.get(item) else return false
  nearest = found.within.find_where(assembly => off.has(assembly))
  not off.has(item)
    and if nearest is some(at) {
      camera.items.get(found.within[at]) is some(outer) and not outer.opens_in_place
    } else {
      true
    }
}

// An item takes its contents with it, so nothing outside it may still cover or hold any of them.
pub spec fn can_come_off(camera: Camera, off: [Id], item: Id) -> Bool {
  not off.has(item) and is_exposed(camera, off, item) and every link in camera.links {
    if is_parted_by(camera, item, link.blocked, link.blocker) { is_gone(camera, off, link) }
  }
}

// Nothing covers the item or an assembly around it, and each of those assemblies is out on the
// bench unless it opens in place.
pub spec fn is_exposed(camera: Camera, off: [Id], item: Id) -> Bool {
  found = camera.items.get(item) else return false
  (every link in camera.links {
    if link.relation is :covers and is_part_of(camera, item, link.blocked) {
      is_gone(camera, off, link)
    }
  })
    and every assembly in found.within {
      off.has(assembly) or (camera.items.get(assembly) is some(outer) and outer.opens_in_place)
    }
}

// The blocker has been taken away from what it blocked, by itself or inside an assembly.
spec fn is_gone(camera: Camera, off: [Id], link: Link) -> Bool {
  any removed in off { is_parted_by(camera, removed, link.blocker, link.blocked) }
}

pub spec fn is_parted_by(camera: Camera, removed: Id, leaving: Id, staying: Id) -> Bool {
  is_part_of(camera, leaving, removed) and not is_part_of(camera, staying, removed)
}

pub spec fn is_part_of(camera: Camera, item: Id, whole: Id) -> Bool {
  item == whole or (item < camera.items.size and camera.items[item].within.has(whole))
}

pub fn check(camera: Camera, job: Job, removals: [Id]) -> Bool {
  claim result == is_safe(camera, job, removals)

  for at, item in removals {
    if not check_removal(camera, removals[..at], item) { return false }
  }

  job.targets.all(target => {
    check_exposed(camera, removals, target.item)
      and (removals.has(target.item) or not target.is_taken)
  })
}

pub fn check_stops(camera: Camera, job: Job, removals: [Id], stops: [Stop]) -> Bool {
  claim result == has_good_stops(camera, job, removals, stops)

  job.targets.all(target => stops.count(stop => stop.target.item == target.item) == 1)
    and stops.all(stop => job.targets.has(stop.target) and check_timely(camera, removals, stop))
}

fn check_timely(camera: Camera, removals: [Id], stop: Stop) -> Bool {
  claim result == is_timely(camera, removals, stop)

  if stop.steps_done > removals.size { return false }
  off = removals[..stop.steps_done]
  if stop.target.is_taken { return off.last() == stop.target.item }
  check_exposed(camera, off, stop.target.item) and check_on_its_piece(camera, off, stop.target.item)
}

fn check_on_its_piece(camera: Camera, off: [Id], item: Id) -> Bool {
  claim result == is_on_its_piece(camera, off, item)

  found = camera.items.get(item) else return false
  if off.has(item) { return false }
  at = found.within.find_where(assembly => off.has(assembly)) else return true
  camera.items.get(found.within[at]) is some(outer) and not outer.opens_in_place
}

fn check_removal(camera: Camera, off: [Id], item: Id) -> Bool {
  claim result == can_come_off(camera, off, item)

  if off.has(item) or not check_exposed(camera, off, item) { return false }
  camera.links.all(link => {
    is_in_the_way = camera.carries(item, link.blocked) and not camera.carries(item, link.blocker)
    not is_in_the_way or check_gone(camera, off, link)
  })
}

pub fn check_exposed(camera: Camera, off: [Id], item: Id) -> Bool {
  claim result == is_exposed(camera, off, item)

  found = camera.items.get(item) else return false
  is_uncovered = camera.links.all(link => {
    hides = link.relation is :covers and camera.carries(link.blocked, item)
    not hides or check_gone(camera, off, link)
  })

  is_uncovered and found.within.all(assembly => {
    off.has(assembly) or (camera.items.get(assembly) is some(outer) and outer.opens_in_place)
  })
}

fn check_gone(camera: Camera, off: [Id], link: Link) -> Bool {
  claim result == is_gone(camera, off, link)

  off.any(removed => {
    camera.carries(removed, link.blocker) and not camera.carries(removed, link.blocked)
  })
}

// The harm, in a repairer's words: a screw or a cover that isn't in any assembly is already off
// when the thing that it holds or covers comes off.
pub proof fn blockers_come_off_first(camera: Camera, job: Job, removals: [Id], link: Link, at: Id) {
  require is_safe(camera, job, removals), camera.links.has(link), link.blocker != link.blocked
  require link.blocker < camera.items.size, camera.items[link.blocker].within.is_empty()
  require at < removals.size, removals[at] == link.blocked
  claim removals[..at].has(link.blocker)
}

// The two aren't one inside the other, and no assembly can carry a fastener away from what it
// holds.
pub spec fn is_possible(camera: Camera, link: Link) -> Bool {
  not is_part_of(camera, link.blocker, link.blocked)
    and not is_part_of(camera, link.blocked, link.blocker)
    and (link.relation is :covers or every whole: Id {
      whole == link.blocker or not is_parted_by(camera, whole, link.blocker, link.blocked)
    })
}

// The same harm at any depth: the fastener itself is out before a step takes what it holds away
// from it, even if that leaves inside an assembly.
pub proof fn fasteners_come_out_first(
  camera: Camera,
  job: Job,
  removals: [Id],
  link: Link,
  at: Id,
) {
  require is_safe(camera, job, removals), camera.links.has(link), is_possible(camera, link)
  require link.relation is :holds, at < removals.size
  require removals[at] == link.blocked
    or is_parted_by(camera, removals[at], link.blocked, link.blocker)
  claim removals[..at].has(link.blocker)
}

// The harm at a stop: a cover that isn't in any assembly is still on when she's told that she has
// reached what it covers, or the part itself is already off.
pub proof fn covers_are_off_at_a_stop(
  camera: Camera,
  job: Job,
  removals: [Id],
  stops: [Stop],
  stop: Stop,
  link: Link,
) {
  require has_good_stops(camera, job, removals, stops), stops.has(stop), not stop.target.is_taken
  require camera.links.has(link), link.relation is :covers, link.blocked == stop.target.item
  require link.blocker < camera.items.size, camera.items[link.blocker].within.is_empty()
  claim removals[..stop.steps_done].has(link.blocker)
    and not removals[..stop.steps_done].has(link.blocked)
}

pub proof fn nothing_comes_off_twice(camera: Camera, job: Job, removals: [Id]) {
  require is_safe(camera, job, removals)
  claim every at in 0..removals.size { not removals[..at].has(removals[at]) }
}
