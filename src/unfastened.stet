// Finds the parts that nothing holds any more, because each of their fasteners is off or loosened.
// The repairer is told that these are "loose". The code doesn't use that word for them, to keep
// them apart from screws that are loosened.
import ./camera { Camera, Id, Link }
import ./plan { Plan }
import ./steps { Step }

// What's unfastened and still on the piece, once this many steps are done. It's in the order of the
// notes. The piece is an assembly that's been lifted out, or none for the body.
pub fn on_piece(plan: Plan, piece: Id?, steps_done: Size) -> List<Id> {
  claim every id: Id {
    result.has(id) == is_unfastened_on(plan.camera, plan.steps[..steps_done], piece, id)
  }

  claim every at in 1..result.size { result[at - 1] < result[at] }

  done = plan.steps[..steps_done]
  var is_off = List.filled(plan.camera.items.size, false)
  for at, step in done {
    invariant every id, flag in is_off { flag == has_come_off(done[..at], id) }

    if not step.is_loosened { is_off[step.item] = true }
  }

  flags = flag_unfastened(plan.camera, done)
  var found = List<Id>()
  for id, item in plan.camera.items {
    invariant every other: Id {
      found.has(other) == (other < id and is_unfastened_on(plan.camera, done, piece, other))
    }

    if not flags[id] or is_off[id] { continue }
    if item.within.first_where(assembly => is_off[assembly]) == piece { found.push(id) }
  }

  found
}

// Those of these parts that the job unfastens and has no step for, as when they share their screws.
pub fn left_behind(plan: Plan, parts: [Id]) -> List<Id> {
  staying = parts.filter(id => not plan.order.has(id))
  if staying.is_empty() { return [] }
  flags = flag_unfastened(plan.camera, plan.steps)
  staying.filter(id => flags[id])
}

// By item, whether these steps unfasten it.
fn flag_unfastened(camera: Camera, done: [Step]) -> List<Bool> {
  claim result.size == camera.items.size
  claim every id, flag in result { flag == is_unfastened(camera.links, done, id) }

  var is_done = List.filled(camera.items.size, false)
  for at, step in done {
    invariant every id, flag in is_done { flag == done[..at].any(each => each.item == id) }

    is_done[step.item] = true
  }

  var has_fasteners = List.filled(camera.items.size, false)
  var is_held = List.filled(camera.items.size, false)
  for at, link in camera.links {
    invariant every id, flag in has_fasteners { flag == is_fastened(camera.links[..at], [], id) }
    invariant every id, flag in is_held { flag == is_fastened(camera.links[..at], done, id) }

    if link.relation is not :holds { continue }
    has_fasteners[link.blocked] = true
    if not is_done[link.blocker] { is_held[link.blocked] = true }
  }

  List.filled_by(camera.items.size, id => has_fasteners[id] and not is_held[id])
}

// An item that hasn't come off is on the nearest assembly around it that has, or else on the body.
spec fn is_unfastened_on(camera: Camera, done: [Step], piece: Id?, id: Int) -> Bool {
  item = camera.items.get(id) else return false
  is_unfastened(camera.links, done, id)
    and not has_come_off(done, id)
    and item.within.first_where(assembly => has_come_off(done, assembly)) == piece
}

// It was fastened on the whole camera, and no longer is.
spec fn is_unfastened(links: [Link], done: [Step], id: Int) -> Bool {
  is_fastened(links, [], id) and not is_fastened(links, done, id)
}

// Any step frees what its item held, even one that only loosens it.
spec fn is_fastened(links: [Link], done: [Step], id: Int) -> Bool {
  any link in links {
    link.relation is :holds
      and link.blocked == id
      and not done.any(step => step.item == link.blocker)
  }
}

// Loosened screws have a step, but haven't come off.
spec fn has_come_off(done: [Step], id: Int) -> Bool {
  any step in done { step.item == id and not step.is_loosened }
}
