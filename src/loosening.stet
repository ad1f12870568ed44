// Works out which of a job's screws need only be loosened. That frees what they hold, but they stay
// in their threads, so it doesn't uncover anything.
import ./camera { Camera, Id, Job, Link, Stop, Target }
import ./safety { is_part_of, is_parted_by }

// The notes allow it, she didn't ask to take the screws off, and they cover nothing that's needed.
pub spec fn can_stay_in(camera: Camera, job: Job, order: [Id], stops: [Stop], screws: Id) -> Bool {
  opaque
  found = camera.items.get(screws) else return false
  found.loosens_in_place
    and not job.targets.has(Target { item: screws, is_taken: true })
    and every link in camera.links {
      if link.blocker == screws and link.relation is :covers {
        not gets_in_the_way(camera, order, stops, link)
      }
    }
}

// If the cover were left on, a step or a stop would need what's under it.
spec fn gets_in_the_way(camera: Camera, order: [Id], stops: [Stop], cover: Link) -> Bool {
  (any at, item in order {
    not is_carried_off(camera, order[..at], cover)
      and (is_part_of(camera, item, cover.blocked)
        or is_parted_by(camera, item, cover.blocked, cover.blocker))
  })
    or any stop in stops {
      stop.steps_done <= order.size
        and not is_carried_off(camera, order[..stop.steps_done], cover)
        and is_part_of(camera, stop.target.item, cover.blocked)
    }
}

// An assembly has taken the cover away from what it covered.
pub spec fn is_carried_off(camera: Camera, off: [Id], cover: Link) -> Bool {
  any lifted in off {
    lifted != cover.blocker and is_parted_by(camera, lifted, cover.blocker, cover.blocked)
  }
}

pub fn is_enough(camera: Camera, job: Job, order: [Id], stops: [Stop], screws: Id) -> Bool {
  claim result == can_stay_in(camera, job, order, stops, screws)

  if not camera.items[screws].loosens_in_place or job.takes(screws) { return false }
  not camera.links.any(link => {
    link.blocker == screws
      and link.relation is :covers
      and check_in_the_way(camera, order, stops, link)
  })
}

fn check_in_the_way(camera: Camera, order: [Id], stops: [Stop], cover: Link) -> Bool {
  claim result == gets_in_the_way(camera, order, stops, cover)

  lift = order.find_where(item => carries_off(camera, item, cover)) else order.size
  blocks_a_step = order.first_items(lift + 1).any(item => {
    camera.carries(cover.blocked, item)
      or (camera.carries(item, cover.blocked) and not camera.carries(item, cover.blocker))
  })

  blocks_a_step
    or stops.any(
      stop => stop.steps_done <= lift and camera.carries(cover.blocked, stop.target.item)
    )
}

pub fn carries_off(camera: Camera, item: Id, cover: Link) -> Bool {
  item != cover.blocker
    and camera.carries(item, cover.blocker)
    and not camera.carries(item, cover.blocked)
}
