// Works out what each removal has to wait for.
import ./camera { Camera, Id, Job, Link, Target }
import ./safety { can_come_off, is_exposed, is_part_of, is_parted_by }

// Removing any one of these items meets the need. The first is the item that's in the way, and any
// others are assemblies that would take it with them, innermost first. There's no link if the need
// is for the item itself: an assembly that's opened on the bench, or a target that's taken.
pub data Need { any_of: List<Id>, link: Link? = none }

// The needs of each item, by its Id, and then those of the job as a whole, which is the goal.
pub type Needs {
  pub readonly lists: List<List<Need>>,
  pub readonly by_target: List<List<Need>>,  // The goal's needs, for each of the job's targets.
}

// The need isn't made up: the notes give a reason for it, and it lists every way to meet it.
pub spec fn is_real(camera: Camera, job: Job, owner: Int, need: Need) -> Bool {
  if owner < camera.items.size {
    owner >= 0 and (is_to_see(camera, owner, need) or is_to_lift(camera, owner, need))
  } else {
    any target in job.targets { is_for_target(camera, target, need) }
  }
}

spec fn is_for_target(camera: Camera, target: Target, need: Need) -> Bool {
  if target.is_taken { need.any_of.has(target.item) } else { is_to_see(camera, target.item, need) }
}

spec fn is_to_see(camera: Camera, item: Id, need: Need) -> Bool {
  match need.link {
    some(link) => {
      link.relation is :covers
        and is_part_of(camera, item, link.blocked)
        and is_for(camera, link, need)
    }
    none => any assembly in need.any_of {
      camera.items.get(item) is some(found)
        and found.within.has(assembly)
        and camera.items.get(assembly) is some(outer)
        and not outer.opens_in_place
    }
  }
}

spec fn is_to_lift(camera: Camera, item: Id, need: Need) -> Bool {
  need.link is some(link)
    and is_parted_by(camera, item, link.blocked, link.blocker)
    and is_for(camera, link, need)
}

spec fn is_for(camera: Camera, link: Link, need: Need) -> Bool {
  camera.links.has(link) and every id: Id {
    if is_parted_by(camera, id, link.blocker, link.blocked) { need.any_of.has(id) }
  }
}

// No safe order gets around a real need.
pub proof fn is_met_before(camera: Camera, job: Job, off: [Id], item: Id, need: Need) {
  require can_come_off(camera, off, item), is_real(camera, job, item, need)
  claim any id in off { need.any_of.has(id) }
}

pub fn Needs.new(camera: Camera, job: Job) -> Needs {
  claim result.lists.size == camera.items.size + 1
  claim every owner, list in result.lists {
    every need in list { is_real(camera, job, owner, need) }
  }

  var lists = camera.items.map(item => {
    to_lift = item.within.filter(assembly => not camera.items[assembly].opens_in_place)
    to_lift.map(assembly => Need { any_of: [assembly] })
  })

  for link in camera.links {
    if link.relation is :holds { continue }
    need = need_for(camera, link)
    for item in 0..camera.items.size {
      invariant every owner, list in lists {
        every each in list { is_to_see(camera, owner, each) }
      }

      if camera.carries(link.blocked, item) { lists[item].push(need) }
    }
  }

  // So far the lists say what it takes to see an item, which is all that reaching it means.
  by_target: List<List<Need>> = job.targets.map(target => {
    if target.is_taken { [Need { any_of: [target.item] }] } else { lists[target.item] }
  })

  for link in camera.links {
    need = need_for(camera, link)
    for item in carriers(camera, link.blocked, without: link.blocker) {
      invariant lists.size == camera.items.size and every owner, list in lists {
        every each in list {
          is_to_see(camera, owner, each) or is_to_lift(camera, owner, each)
        }
      }

      if link.relation is :holds or item != link.blocked { lists[item].push(need) }
    }
  }

  lists.push(by_target.flatten())
  Needs { lists, by_target }
}

fn need_for(camera: Camera, link: Link) -> Need {
  claim result.link == link and if camera.links.has(link) { is_for(camera, link, result) }

  Need { any_of: carriers(camera, link.blocker, without: link.blocked), link }
}

// Returns the item, and each assembly around it that doesn't also have the other one inside.
fn carriers(camera: Camera, item: Id, without: Id) -> List<Id> {
  claim every id: Id { result.has(id) == is_parted_by(camera, id, item, without) }

  var found: List<Id> = [item]
  found.extend(camera.items[item].within)
  found.filter(carrier => not camera.carries(carrier, without))
}

pub fn Needs.goal(self) -> Id { @lists.size - 1 }

// One item can't come off until another has.
pub data Wait { item: Id, need: Need }

// The job can't be done, because each of these items waits for the next, and the last for the
// first.
pub data Deadlock { waits: List<Wait> }

// Follows unmet needs from the goal until they loop. `is_free` flags all that can ever come off.
pub fn Needs.deadlock(self, is_free: [Bool]) -> Deadlock {
  var waits = List<Wait>(), item = @goal()
  loop {
    if waits.find_where(wait => wait.item == item) is some(start) {
      return Deadlock { waits: waits[start..] }
    }

    need = @lists[item].first_where(each => not each.any_of.any(other => is_free[other]))
      else panic("an item that isn't free has an unmet need")
    waits.push(Wait { item, need })
    item = need.any_of[0]
  }
}

pub fn Deadlock.explain(self, camera: Camera) -> Text {
  reasons = @waits.flat_map(wait => wait.reasons(camera))
  "these are in each other's way: {reasons.join("; ")}"
}

// Leads from the item to the one that it waits for, so each reason shares a name with the next.
fn Wait.reasons(self, camera: Camera) -> List<Text> {
  link = @need.link else {
    var levels = nesting(camera, @item, @need.any_of[0])
    levels[levels.size - 1].add(", which isn't marked \"opens in place\"")
    return levels
  }

  // What's blocked is the item itself, an assembly around it, or something inside it.
  levels = if camera.carries(link.blocked, @item) {
    nesting(camera, @item, link.blocked)
  } else {
    nesting(camera, link.blocked, @item).reversed()
  }

  levels + [reason(camera, link.blocker, link.relation.name, link.blocked)]
}

// Says what's in what, one level at a time, from the inner item out to the outer one.
fn nesting(camera: Camera, inner: Id, outer: Id) -> List<Text> {
  path: List<Id> = [inner] + camera.items[inner].within
  depth = path.find(outer) else panic("the outer item carries the inner one")
  List.filled_by(depth, at => reason(camera, path[at], "is in", path[at + 1]))
}

fn reason(camera: Camera, subject: Id, verb: Str, object: Id) -> Text {
  "\"{camera.items[subject].name}\" {verb} \"{camera.items[object].name}\""
}
