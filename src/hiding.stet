// Works out when each part goes out of reach again, as the camera is put back together.
import ./camera { Camera, Id }
import ./safety { is_exposed }

// The item is in view from the step with this number on, and not before. So it's hidden again by
// putting that step back. The number is 0 if it's in view on the whole camera.
pub spec fn is_uncovered_by(camera: Camera, removals: [Id], item: Id, number: Int) -> Bool {
  every done in 0..=removals.size {
    is_exposed(camera, removals[..done], item) == (done >= number)
  }
}

pub fn uncovering_step(camera: Camera, removals: [Id], item: Id) -> Size {
  proved require is_exposed(camera, removals, item)
  claim is_uncovered_by(camera, removals, item, result)

  var low: Size = 0, high = removals.size
  while low < high {
    middle = (low + high) / 2
    if safety.check_exposed(camera, removals[..middle], item) {
      high = middle
    } else {
      low = middle + 1
    }
  }

  low
}
