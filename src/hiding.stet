// Works out when each part goes out of reach again, as the camera is put back together.
import ./camera { Camera, Id, Job, Stop }
import ./loosening { can_stay_in, carries_off, is_carried_off }
import ./safety { has_good_stops, is_exposed, is_part_of, is_safe }
import ./steps { Step, loosened_in }

// These steps uncover the item, even though the screws in `loosened` stay in their threads.
pub spec fn is_in_view(camera: Camera, done: [Id], loosened: [Id], item: Id) -> Bool {
  opaque
  is_exposed(camera, done, item) and every link in camera.links {
    if link.relation is :covers and is_part_of(camera, item, link.blocked) {
      not loosened.has(link.blocker) or is_carried_off(camera, done, link)
    }
  }
}

// The named parts that are in view while the step with this number is done, and aren't once it's
// put back.
pub spec fn hidden_by(camera: Camera, job: Job, order: [Id], loosened: [Id], number: Int) -> [Id] {
  job.targets
    .filter(target => is_hidden_by(camera, order, loosened, target.item, number))
    .map(target => target.item)
}

spec fn is_hidden_by(camera: Camera, order: [Id], loosened: [Id], item: Id, number: Int) -> Bool {
  1 <= number <= order.size
    and is_in_view(camera, order[..number], loosened, item)
    and not is_in_view(camera, order[..number - 1], loosened, item)
}

// For each step, the named parts that go out of reach as it's put back.
pub fn by_step(camera: Camera, job: Job, order: [Id], loosened: [Id]) -> List<List<Id>> {
  proved require every target in job.targets { is_in_view(camera, order, loosened, target.item) }
  claim result.size == order.size
    and every at, parts in result { parts == hidden_by(camera, job, order, loosened, at + 1) }

  var hidden = List.filled(order.size, List<Id>())
  for done, target in job.targets {
    invariant hidden.size == order.size and every at, parts in hidden {
      parts
        == job.targets[..done]
          .filter(each => is_hidden_by(camera, order, loosened, each.item, at + 1))
          .map(each => each.item)
    }

    number = uncovering_step(camera, order, loosened, target.item)
    if number > 0 { hidden[number - 1].push(target.item) }
  }

  hidden
}

// The item is in view from the step with this number on, and not before. So it's hidden again by
// putting that step back. The number is 0 if it's in view on the whole camera.
spec fn is_uncovered_by(
  camera: Camera,
  order: [Id],
  loosened: [Id],
  item: Id,
  number: Int,
) -> Bool {
  opaque
  every done in 0..=order.size {
    is_in_view(camera, order[..done], loosened, item) == (done >= number)
  }
}

fn uncovering_step(camera: Camera, order: [Id], loosened: [Id], item: Id) -> Size {
  proved require is_in_view(camera, order, loosened, item)
  claim is_uncovered_by(camera, order, loosened, item, result)

  var low: Size = 0, high = order.size
  while low < high {
    middle = (low + high) / 2
    if check_in_view(camera, order[..middle], loosened, item) {
      high = middle
    } else {
      low = middle + 1
    }
  }

  low
}

fn check_in_view(camera: Camera, done: [Id], loosened: [Id], item: Id) -> Bool {
  claim result == is_in_view(camera, done, loosened, item)

  if not safety.check_exposed(camera, done, item) { return false }
  loosened.is_empty() or camera.links.all(link => {
    hides =
      link.relation is :covers and camera.carries(link.blocked, item) and loosened.has(link.blocker)
    not hides or done.any(lifted => carries_off(camera, lifted, link))
  })
}

// Screws only stay in if they cover nothing that a step or a stop needs.
pub proof fn loosened_screws_hide_nothing(
  camera: Camera,
  job: Job,
  order: [Id],
  stops: [Stop],
  steps: [Step],
) {
  require is_safe(camera, job, order), has_good_stops(camera, job, order, stops)
  require every screws in loosened_in(steps) { can_stay_in(camera, job, order, stops, screws) }
  claim every at, item in order { is_in_view(camera, order[..at], loosened_in(steps), item) }
  claim every stop in stops {
    stop.steps_done <= order.size
      and is_in_view(camera, order[..stop.steps_done], loosened_in(steps), stop.target.item)
  }

  claim every target in job.targets { is_in_view(camera, order, loosened_in(steps), target.item) }
}
