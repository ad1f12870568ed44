// Says when a list of removals takes apart no more than the job needs. It compares them with every
// other safe order, and knows nothing of how plans are found.
import ./camera { Camera, Id, Job }
import ./safety { is_safe }

// No safe order, in any sequence, does the job with only some of these removals.
pub spec fn has_no_spare_removal(camera: Camera, job: Job, removals: [Id]) -> Bool {
  opaque
  every other: List<Id> {
    if is_safe(camera, job, other) and is_among(other, removals) { is_among(removals, other) }
  }
}

// No safe order keeps another assembly whole, unless it opens one that these removals don't.
pub spec fn has_no_spare_opening(camera: Camera, job: Job, removals: [Id]) -> Bool {
  opaque
  every other: List<Id> {
    if is_safe(camera, job, other) and opens_no_more(camera, job, other, removals) {
      opens_no_more(camera, job, removals, other)
    }
  }
}

pub spec fn is_among(some_removals: [Id], removals: [Id]) -> Bool {
  every id in some_removals { removals.has(id) }
}

pub spec fn opens_no_more(camera: Camera, job: Job, removals: [Id], than: [Id]) -> Bool {
  every assembly, item in camera.items {
    if item.kind is :assembly and opens(camera, job, removals, assembly) {
      opens(camera, job, than, assembly)
    }
  }
}

// A target is in the assembly or something comes out of it, at any depth.
pub spec fn opens(camera: Camera, job: Job, removals: [Id], assembly: Id) -> Bool {
  has_target(camera, job, assembly) or any id in removals { is_inside(camera, id, assembly) }
}

pub spec fn has_target(camera: Camera, job: Job, assembly: Id) -> Bool {
  any target in job.targets { is_inside(camera, target.item, assembly) }
}

pub spec fn is_inside(camera: Camera, id: Id, assembly: Id) -> Bool {
  id < camera.items.size and camera.items[id].within.has(assembly)
}

// Whether this is an assembly that has neither a target nor any removal inside it.
pub fn stays_whole(camera: Camera, job: Job, removals: [Id], id: Id) -> Bool {
  // What she's told is whole is just what the rule about openings counts as whole.
  claim result
    == (camera.items.get(id) is some(item)
      and item.kind is :assembly
      and not opens(camera, job, removals, id))

  camera.items[id].kind is :assembly
    and not job.has_target_in(camera, id)
    and not removals.any(removed => camera.items[removed].within.has(id))
}

// A safe order of the chosen removals has to have them all, so it has nothing to spare either.
pub proof fn same_removals_do_as_well(camera: Camera, job: Job, chosen: [Id], order: List<Id>) {
  require has_no_spare_removal(camera, job, chosen), has_no_spare_opening(camera, job, chosen)
  require is_safe(camera, job, order), is_among(order, chosen)
  claim has_no_spare_removal(camera, job, order) and has_no_spare_opening(camera, job, order)

  prove is_among(chosen, order) by { unfold has_no_spare_removal(camera, job, chosen) }
  prove every assembly: Id {
    opens(camera, job, order, assembly) == opens(camera, job, chosen, assembly)
  }
}

// The harms: taking a camera apart to reach what was in plain view, and opening an assembly that
// no target is in, for a job that could have left all of those whole.
pub proof fn plain_view_takes_no_steps(camera: Camera, job: Job, removals: [Id]) {
  require has_no_spare_removal(camera, job, removals), is_safe(camera, job, [])
  claim removals.is_empty()
}

pub proof fn all_stay_whole_if_they_can(camera: Camera, job: Job, removals: [Id], other: List<Id>) {
  require has_no_spare_opening(camera, job, removals), is_safe(camera, job, other)
  require every id in other {
    every outer: Id {
      if is_inside(camera, id, outer) { has_target(camera, job, outer) }
    }
  }

  claim every assembly, item in camera.items {
    if item.kind is :assembly and not has_target(camera, job, assembly) {
      every id in removals { not is_inside(camera, id, assembly) }
    }
  }
}

// A part that's only to be reached comes off just for another's sake, so never in a job of one.
// The steps before its own would already have done that job.
pub proof fn a_lone_part_stays_on(camera: Camera, job: Job, removals: List<Id>, item: Id) {
  require job.targets is [target] and target.item == item and not target.is_taken
  require is_safe(camera, job, removals), has_no_spare_removal(camera, job, removals)
  claim not removals.has(item)
}
