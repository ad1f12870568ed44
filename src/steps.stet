// Turns an order of items into steps, and fills the tray with the screws and small parts that come
// off.
import ./camera { Camera, Id, Job, Stop }
import ./loosening { can_stay_in }
import ./safety { is_safe }

// A step takes its item off, unless it only loosens it. Steps and tray compartments are numbered
// from 1, and a step keeps its number on the way back.
pub data Step { number: Size, item: Id, compartment: Size? = none, is_loosened: Bool = false }

// Returns the steps, and what's in each compartment.
pub fn with_tray(camera: Camera, job: Job, order: [Id], stops: [Stop]) -> (List<Step>, List<Id>) {
  claim result.0.map(step => step.item) == order
  claim every at, step in result.0 { step.number == at + 1 }
  claim every step in result.0 { is_stored(camera, result.1, step) }
  claim result.1 == result.0.filter(step => goes_in_tray(camera, step)).map(step => step.item)
  claim every step in result.0 {
    step.is_loosened == can_stay_in(camera, job, order, stops, step.item)
  }

  var steps = List<Step>(), tray = List<Id>()
  for item in order {
    number = steps.size + 1
    if loosening.is_enough(camera, job, order, stops, item) {
      steps.push(Step { number, item, is_loosened: true })
    } else if camera.items[item].kind.is_tiny {
      tray.push(item)
      steps.push(Step { number, item, compartment: tray.size })
    } else {
      steps.push(Step { number, item })
    }
  }

  (steps, tray)
}

pub spec fn loosened_in(steps: [Step]) -> [Id] {
  steps.filter(step => step.is_loosened).map(step => step.item)
}

pub spec fn goes_in_tray(camera: Camera, step: Step) -> Bool {
  not step.is_loosened
    and camera.items.get(step.item) is some(found)
    and found.kind is :screws | :small
}

// A step names a compartment just when it removes something small, and that's where the thing is.
pub spec fn is_stored(camera: Camera, tray: [Id], step: Step) -> Bool {
  match step.compartment {
    some(number) => goes_in_tray(camera, step) and tray.get(number - 1) == step.item
    none => not goes_in_tray(camera, step)
  }
}

// Nothing comes off twice, so nothing is in the tray or the reassembly list twice.
pub proof fn each_counts_once(camera: Camera, job: Job, order: [Id], steps: [Step], tray: [Id]) {
  require is_safe(camera, job, order), steps.map(step => step.item) == order
  require tray == steps.filter(step => goes_in_tray(camera, step)).map(step => step.item)
  claim every step in steps {
    tray.count(item => item == step.item) == if goes_in_tray(camera, step) { 1 } else { 0 }
  }

  claim every step in steps { steps.reversed().count(back => back.item == step.item) == 1 }

  safety.nothing_comes_off_twice(camera, job, order)
}
