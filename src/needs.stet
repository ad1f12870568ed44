// Works out what each removal has to wait for.
import ./camera { Camera, Id, Job, Link }

// Removing any one of these items meets the need. The first is the item that's in the way, and any
// others are assemblies that would take it with them, innermost first. There's no link if the need
// is for the item itself: an assembly that's opened on the bench, or the job's target.
pub data Need { any_of: List<Id>, link: Link? = none }

// The needs of each item, by its Id, and then those of the job as a whole, which is the goal.
pub type Needs { pub readonly lists: List<List<Need>> }

pub fn Needs.new(camera: Camera, job: Job) -> Needs {
  var lists = camera.items.map(item => {
    to_lift = item.within.filter(assembly => not camera.items[assembly].opens_in_place)
    to_lift.map(assembly => Need { any_of: [assembly] })
  })

  for link in camera.links {
    if link.relation is :holds { continue }
    need = need_for(camera, link)
    for item in 0..camera.items.size {
      if camera.carries(link.blocked, item) { lists[item].push(need) }
    }
  }

  // So far the lists say what it takes to see an item, which is all that reaching it means.
  goal: List<Need> = if job.removes_target {
    [Need { any_of: [job.target] }]
  } else {
    lists[job.target]
  }

  for link in camera.links {
    need = need_for(camera, link)
    for item in carriers(camera, link.blocked, without: link.blocker) {
      if link.relation is :holds or item != link.blocked { lists[item].push(need) }
    }
  }

  lists.push(goal)
  Needs { lists }
}

fn need_for(camera: Camera, link: Link) -> Need {
  Need { any_of: carriers(camera, link.blocker, without: link.blocked), link }
}

// Returns the item, and each assembly around it that doesn't also have the other one inside.
fn carriers(camera: Camera, item: Id, without: Id) -> List<Id> {
  var found: List<Id> = [item]
  found.extend(camera.items[item].within)
  found.filter(carrier => not camera.carries(carrier, without))
}

pub fn Needs.goal(self) -> Id { @lists.size - 1 }

// One item can't come off until another has.
pub data Wait { item: Id, need: Need }

// The job can't be done, because each of these items waits for the next, and the last for the
// first.
pub data Deadlock { waits: List<Wait> }

// Follows unmet needs from the goal until they loop. `is_free` flags all that can ever come off.
pub fn Needs.deadlock(self, is_free: [Bool]) -> Deadlock {
  var waits = List<Wait>(), item = @goal()
  loop {
    if waits.find_where(wait => wait.item == item) is some(start) {
      return Deadlock { waits: waits[start..] }
    }

    need = @lists[item].first_where(each => not each.any_of.any(other => is_free[other]))
      else panic("an item that isn't free has an unmet need")
    waits.push(Wait { item, need })
    item = need.any_of[0]
  }
}

pub fn Deadlock.explain(self, camera: Camera) -> Text {
  reasons = @waits.map(wait => {
    match wait.need.link {
      some(link) => {
        "\"{camera.items[link.blocker].name}\" {link.relation.name} \"{camera.items[link.blocked].name}\""
      }
      none => {
        assembly = camera.items[wait.need.any_of[0]].name
        "\"{camera.items[wait.item].name}\" is in \"{assembly}\", which isn't marked \"opens in place\""
      }
    }
  })

  "these are in each other's way: {reasons.join("; ")}"
}
