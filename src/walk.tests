import ./helpers { camera_of, job_of }
import ./plan as plans

const boxed = """
  part lid; side back; covers head
  assembly head; side top; opens in place
  assembly flash; in head; opens in place
  part board; in flash; covers tube
  part tube; in flash; side left
  """

// Returns a line for each stage of reaching the lid and the tube.
fn outline(direction: Direction) -> List<Text> {
  parsed = camera_of(boxed)
  stages(plans.make(parsed, job_of(parsed, "lid, tube", "")), direction).map(stage => {
    var line = ""
    if stage.handling is some(handling) {
      action = if handling.turn is some(number) { "turn {number}" } else { "set down" }
      line.add("{action} {handling.pose.side.name} with {handling.steps_done} done, ")
    }

    for assembly in stage.entered { line.add("into {parsed.items[assembly].name}, ") }
    marker = if stage.move is :step(step) { "{step.number}." } else { "*" }
    "{line}{marker} {parsed.items[stage.move.item()].name}"
  })
}

test "the way there has the stops among the steps, and enters each assembly once" {
  expect outline(:apart) == [
    "set down back with 0 done, * lid",
    "1. lid",
    "turn 1 top with 1 done, into head, into flash, 2. board",
    "turn 2 left with 2 done, * tube",
  ]
}

test "the way back has only the steps, and each is still done as she turns to it" {
  expect outline(:back) == ["set down top with 2 done, 2. board", "turn 1 back with 1 done, 1. lid"]
}
