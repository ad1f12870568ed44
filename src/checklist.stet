// Writes a plan as plain text.
part proofs/checklist

import ./camera { Camera, Id }
import ./completeness { has_note, has_notes_around, has_notes_before, line_for, shows }
import ./plan { Plan }
import ./walk { Direction, Move, Stage, are_moves_of, enters_before_working }
import ./wording { Advice }

pub fn write(plan: Plan) -> Text {
  claim every step in plan.steps { shows(result, plan.camera, :step(step), :apart) }
  claim every stop in plan.stops { shows(result, plan.camera, :stop(stop), :apart) }
  claim every step in plan.steps { shows(result, plan.camera, :step(step), :back) }

  var text = ""
  if plan.camera.title is some(title) { text.add("{title}\n") }
  text.add("{wording.title(plan)}\n{wording.summary(plan)}\n")
  text.add("\nTAKE APART\n{section(plan, :apart)}")
  if not plan.steps.is_empty() { text.add("\nPUT BACK\n{section(plan, :back)}") }
  text
}

fn section(plan: Plan, direction: Direction) -> Text {
  claim every step in plan.steps { shows(result, plan.camera, :step(step), direction) }
  claim if direction is :apart {
    every stop in plan.stops { shows(result, plan.camera, :stop(stop), direction) }
  }

  var text = ""
  stages = walk.stages(plan, direction)
  for at, stage in stages {
    invariant shows_all(text, plan.camera, stages[..at], direction)

    if stage.handling is some(handling) {
      text.add("{wording.handling_label(plan.camera, handling)}.\n")
      text.add(advice_lines(wording.under_handling(plan, handling)))
    }

    text.add(opening_lines(plan.camera, stage.entered))
    spec before = text
    text.add(move_line(plan.camera, stage.move, direction))
    proof line_is_shown(before, text, plan.camera, stages, at, direction)
    text.add(advice_lines(wording.under_move(plan, stage.move, direction)))
  }

  proof steps_are_shown(text, plan, stages, direction)
  text
}

fn opening_lines(camera: Camera, entered: [Id]) -> Text {
  claim every id in entered { has_note(result, camera, id) }

  var text = ""
  for id in entered {
    assembly = camera.items[id]
    note = wording.opening_note(assembly)
    if not note.is_empty() { text.add("Before opening the {assembly.name}: {note}\n") }
  }

  text
}

fn move_line(camera: Camera, move: Move, direction: Direction) -> Text {
  claim line_for(camera, move, direction) == result.bytes

  label = wording.move_label(camera, move, direction)
  :step(step) = move else return line("*", label)
  tray = if step.compartment is some(number) { " {arrow(direction)} tray {number}" } else { "" }
  line("{step.number}.", "{label}{tray}")
}

table arrow(direction: Direction) -> Str {
  :apart => "->"
  :back  => "<-"
}

fn advice_lines(advice: Advice) -> Text {
  var text = ""
  for detail in advice.details { text.add(line("", detail)) }
  for reminder in advice.reminders {
    if not reminder.is_empty() { text.add(line("", reminder)) }
  }

  text
}

fn line(marker: Str, words: Str) -> Text { "{marker.pad_start(5)} {words}\n" }
