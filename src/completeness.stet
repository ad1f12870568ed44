// Says what a checklist has to have in it. It spells out each line for itself, so that a slip in
// the wording can't change what counts as complete.
import ./camera { Camera, Id, Item }
import ./steps { Step }
import ./walk { Direction, Move }

// The text has the move's line. On the way there, the notes around its item come earlier.
pub spec fn shows(text: [u8], camera: Camera, move: Move, direction: Direction) -> Bool {
  line = line_for(camera, move, direction) else return false
  match direction {
    :apart => has_notes_before(text, camera, item_of(move), line)
    :back => text.contains(line)
  }
}

pub spec fn line_for(camera: Camera, move: Move, direction: Direction) -> [u8]? {
  item = try camera.items.get(item_of(move))
  match move {
    :step(step) => step_line(item, step, direction)
    :stop(stop) => stop_line(item, stop.target.is_taken)
  }
}

// The checklist finds its items by Move.item, so this doesn't.
spec fn item_of(move: Move) -> Id {
  match move {
    :step(step) => step.item
    :stop(stop) => stop.target.item
  }
}

// It has the step's number and its compartment, and a verb if its screws are only loosened.
spec fn step_line(item: Item, step: Step, direction: Direction) -> [u8] {
  marker = (signed_decimal(step.number) + ".").pad_start(5, ' ')
  verb = if direction is :apart { "Loosen ".bytes } else { "Tighten ".bytes }
  arrow = if direction is :apart { " -> tray ".bytes } else { " <- tray ".bytes }
  action: [u8] = if step.is_loosened { verb } else { [] }
  tray: [u8] = if step.compartment is some(number) { arrow + signed_decimal(number) } else { [] }
  marker + " " + action + count_of(item) + item.name + tray + "\n"
}

// A stop has no number.
spec fn stop_line(item: Item, is_taken: Bool) -> [u8] {
  start = if is_taken { "    * Removed: ".bytes } else { "    * Reached: ".bytes }
  start + count_of(item) + item.name + "\n"
}

spec fn count_of(item: Item) -> [u8] {
  if item.count == 1 { [] } else { signed_decimal(item.count) + " × " }
}

pub spec fn has_notes_before(text: [u8], camera: Camera, item: Id, line: [u8]) -> Bool {
  any earlier: [u8] {
    has_notes_around(earlier, camera, item) and text.contains(earlier + line)
  }
}

// The text has the note on each assembly around the item that opens in place.
pub spec fn has_notes_around(text: [u8], camera: Camera, item: Id) -> Bool {
  camera.items.get(item) is some(found) and every id in found.within { has_note(text, camera, id) }
}

pub spec fn has_note(text: [u8], camera: Camera, id: Id) -> Bool {
  assembly = camera.items.get(id) else return false
  not assembly.opens_in_place
    or assembly.note.is_empty()
    or text.contains("Before opening the ".bytes + assembly.name + ": " + assembly.note + "\n")
}
