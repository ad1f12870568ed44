// Works out when each part goes out of reach again, as the camera is put back together.
import ./camera { Camera, Id }
import ./loosening { carries_off, is_carried_off }
import ./safety { is_exposed, is_part_of }

// These steps uncover the item, even though the screws in `loosened` stay in their threads.
pub spec fn is_in_view(camera: Camera, done: [Id], loosened: [Id], item: Id) -> Bool {
  opaque
  is_exposed(camera, done, item) and every link in camera.links {
    if link.relation is :covers and is_part_of(camera, item, link.blocked) {
      not loosened.has(link.blocker) or is_carried_off(camera, done, link)
    }
  }
}

// The item is in view from the step with this number on, and not before. So it's hidden again by
// putting that step back. The number is 0 if it's in view on the whole camera.
pub spec fn is_uncovered_by(
  camera: Camera,
  order: [Id],
  loosened: [Id],
  item: Id,
  number: Int,
) -> Bool {
  opaque
  every done in 0..=order.size {
    is_in_view(camera, order[..done], loosened, item) == (done >= number)
  }
}

pub fn uncovering_step(camera: Camera, order: [Id], loosened: [Id], item: Id) -> Size {
  proved require is_in_view(camera, order, loosened, item)
  claim is_uncovered_by(camera, order, loosened, item, result)

  var low: Size = 0, high = order.size
  while low < high {
    middle = (low + high) / 2
    if check_in_view(camera, order[..middle], loosened, item) {
      high = middle
    } else {
      low = middle + 1
    }
  }

  low
}

fn check_in_view(camera: Camera, done: [Id], loosened: [Id], item: Id) -> Bool {
  claim result == is_in_view(camera, done, loosened, item)

  if not safety.check_exposed(camera, done, item) { return false }
  loosened.is_empty() or camera.links.all(link => {
    hides =
      link.relation is :covers and camera.carries(link.blocked, item) and loosened.has(link.blocker)
    not hides or done.any(lifted => carries_off(camera, lifted, link))
  })
}
