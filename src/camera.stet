// What the notes say about one camera.

// The side of the camera that has to face up to get at an item.
pub type Side = top | bottom | front | back | left | right

// A small part is a washer, a shim, a spring or anything else that would get lost on the bench.
pub table Kind | goes_in_tray: Bool {
  part         | false
  assembly     | false
  screws       | true
  small        | true
}

pub type Count = Int where it >= 1
