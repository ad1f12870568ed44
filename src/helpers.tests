// What the tests share for writing notes, jobs and plans.
import ./camera { Camera, Id, Job, Stop, Target }
import ./model { Move, Rig }
import ./needs { Deadlock }
import ./notes
import ./plan { Plan }

// To keep the tests short, the lines of their notes may also be separated by semicolons.
pub fn in_full(shorthand: Str) -> Text { shorthand.replace(";", "\n") }

pub fn camera_of(text: Str) -> Camera { notes.parse(in_full(text)) }

// Returns the mistake in these notes, in the form "3: what's wrong".
pub fn mistake_in(text: Str) -> Text {
  _ = camera_of(text) catch e { return "{e.line}: {e.message}" }
  "none"
}

pub fn id_of(camera: Camera, name: Str) -> Id { camera.find(name) else panic("no {name}") }

// The names are separated by commas.
pub fn ids_of(camera: Camera, names: Str) -> List<Id> {
  if names.is_empty() { [] } else { names.split(',').map(name => id_of(camera, name)) }
}

pub fn job_of(camera: Camera, to_reach: Str, to_take: Str) -> Job {
  Job(camera, ids_of(camera, to_reach), ids_of(camera, to_take))
}

pub fn reach(camera: Camera, names: Str) -> Job { job_of(camera, names, "") }

pub fn remove(camera: Camera, names: Str) -> Job { job_of(camera, "", names) }

pub fn job_of_one(item: Id, is_taken: Bool) -> Job { Job { targets: [Target { item, is_taken }] } }

pub fn job_named_in(camera: Camera, rig: Rig) -> Job {
  Job(camera, rig.named.map(thing => Id(thing)), rig.taken.map(thing => Id(thing)))
}

// Returns none if the job is refused.
pub fn plan_for(rig: Rig) -> Plan? {
  parsed = camera_of(rig.notes())
  plan.make(parsed, job_named_in(parsed, rig)) catch Deadlock(_) { none }
}

// Puts steps and stops into one list, for the model to follow.
pub fn moves_of(removals: [Id], stops: [Stop]) -> List<Move> {
  var moves = removals.map(thing => Move { thing, is_stop: false })
  for stop in reverse stops {
    moves.insert(stop.steps_done, Move { thing: stop.target.item, is_stop: true })
  }

  moves
}
