import ./camera { Camera, Id, Job }
import ./notes

// Reads notes whose lines may also be separated by semicolons, to keep the tests short.
pub fn camera_of(text: Str) -> Camera { notes.parse(text.replace(";", "\n")) }

pub fn id_of(camera: Camera, name: Str) -> Id { camera.find(name) else panic("no {name}") }

// The names are separated by commas.
pub fn ids_of(camera: Camera, names: Str) -> List<Id> {
  if names.is_empty() { [] } else { names.split(',').map(name => id_of(camera, name)) }
}

pub fn reach(camera: Camera, name: Str) -> Job { Job { target: id_of(camera, name) } }

pub fn remove(camera: Camera, name: Str) -> Job {
  Job { target: id_of(camera, name), removes_target: true }
}
