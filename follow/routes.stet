// Links each file to the next one that its lines meet, so that a question spends no time on the
// steps that don't name its path.

import /reader/files { File }
import ./numbering { Direction }
import ./steps { Step, entry_path }

// What happens next to the lines at some path.
pub type Hop =
  // They follow this one of the patch's files.
  | through(file: Size)
  // A step names the path, but only on its far side.
  | lost
  // No step that's left names the path.
  | stays

pub type Route {
  // The first hop from each path that the patch names.
  first_hops: Map<[u8], Hop>,
  // The hop that comes after each file.
  next_hops: List<Hop>,
}

// The steps are in the order that a line takes them.
pub fn Route.new(files: [File], steps: [Step], direction: Direction) -> Route {
  var first_hops = Map<[u8], Hop>(), next_hops = List.filled(files.size, Hop.stays)
  for step in reverse steps {
    // So far, first_hops only covers the steps after this one.
    for at in step.first..step.end {
      next_hops[at] = first_hops.get(exit_path(files[at], direction)) else :stays
    }

    put_first(edit first_hops, files, step, direction)
  }

  Route { first_hops, next_hops }
}

// Puts a step ahead of those that the hops already cover.
fn put_first(edit hops: Map<[u8], Hop>, files: [File], step: Step, direction: Direction) {
  from files

  for at in step.first..step.end {
    if entry_path(files[at], direction.reversed()) is some(path) { hops[path] = :lost }
  }

  for at in step.first..step.end {
    if entry_path(files[at], direction) is some(path) { hops[path] = :through(at) }
  }
}

pub fn Route.first_hop(self, path: [u8]) -> Hop { @first_hops.get(path) else :stays }

pub fn Route.hop_after(self, file: Size) -> Hop { @next_hops[file] }

// The path that a file gives to the lines that it keeps. One that's only on the near side keeps
// none.
pub fn exit_path(file: File, direction: Direction) -> [u8] {
  if direction == :back and file.old_path() is some(path) { path } else { file.path() }
}
