// Links each file to the next one that its lines meet, so that a question spends no time on the
// steps that don't name its path.

import ../reader/files { File }
import ./numbering { Direction }
import ./steps { Step, entry_path, is_step }

// What happens next to the lines at some path.
pub type Hop =
  // They follow this one of the patch's files.
  | through(file: Size)
  // A step names the path, but only on its far side.
  | lost
  // No step that's left names the path.
  | stays

pub type Route {
  // The first hop from each path that the patch names.
  pub readonly first_hops: Map<[u8], Hop>,
  // The hop that comes after each file.
  pub readonly next_hops: List<Hop>,
}

// The steps are in the order that a line takes them.
pub fn Route.new(files: [File], steps: [Step], direction: Direction) -> Route {
  proved require are_apart(files, steps)
  claim result.is_for(files, steps, direction)

  var first_hops = Map<[u8], Hop>(), next_hops = List.filled(files.size, Hop.stays)
  for position, step in reverse steps {
    invariant are_first_hops(first_hops, files, steps, position, direction)

    // So far, first_hops only covers the steps after this one.
    for at in step.first..step.end {
      invariant are_next_hops(next_hops, files, steps, position + 1, direction)
      invariant every done in step.first..at {
        next_hops[done]
          == next_hop(files, steps, position + 1, direction, exit_path(files[done], direction))
      }

      next_hops[at] = first_hops.get(exit_path(files[at], direction)) else :stays
    }

    put_first(edit first_hops, files, step, direction)
  }

  Route { first_hops, next_hops }
}

// Puts a step ahead of those that the hops already cover.
fn put_first(edit hops: Map<[u8], Hop>, files: [File], step: Step, direction: Direction) {
  from files

  proved require is_step(files, step.first, step.end)
  claim every path: [u8] {
    hop = step_hop(files, step, direction, path)
    hops.get(path) == if hop is :stays { (old hops).get(path) } else { some(hop) }
  }

  for at in step.first..step.end {
    invariant every path: [u8] {
      is_named = any i in step.first..at { entry_path(files[i], direction.reversed()) == path }
      hops.get(path) == if is_named { some(Hop.lost) } else { (old hops).get(path) }
    }

    if entry_path(files[at], direction.reversed()) is some(path) { hops[path] = :lost }
  }

  spec marked = hops
  for at in step.first..step.end {
    invariant every i in step.first..at {
      if entry_path(files[i], direction) is some(path) { hops.get(path) == :through(i) }
    }

    invariant every path: [u8] {
      hops.get(path) == marked.get(path)
        or any i in step.first..at { entry_path(files[i], direction) == path }
    }

    if entry_path(files[at], direction) is some(path) { hops[path] = :through(at) }
  }
}

pub fn Route.first_hop(self, path: [u8]) -> Hop { @first_hops.get(path) else :stays }

// The path that a file gives to the lines that it keeps. One that's only on the near side keeps
// none.
pub fn exit_path(file: File, direction: Direction) -> [u8] {
  claim if direction == :forward and file.new_path() is some(path) { result == path }
  claim if direction == :back and file.old_path() is some(path) { result == path }

  if direction == :back and file.old_path() is some(path) { path } else { file.path() }
}

// The claims above are written in terms of these definitions.

// What one step does with the lines at a path.
pub spec fn step_hop(files: [File], step: Step, direction: Direction, path: [u8]) -> Hop {
  claim if result is :through(at) {
    step.first <= at < step.end and at < files.size and entry_path(files[at], direction) == path
  }

  if not step.first <= step.end <= files.size { return :stays }
  own = files[step.first..step.end]
  if own.find_where(file => entry_path(file, direction) == path) is some(at) {
    return :through(step.first + at)
  }

  if own.any(file => entry_path(file, direction.reversed()) == path) { :lost } else { :stays }
}

// The position of the first step, from this one on, that names the path. It's steps.size if none
// does.
pub spec fn next_step(
  files: [File],
  steps: [Step],
  position: Int,
  direction: Direction,
  path: [u8],
) -> Int {
  require 0 <= position <= steps.size
  claim position <= result <= steps.size
  decreases steps.size - position

  if position == steps.size or step_hop(files, steps[position], direction, path) is not :stays {
    return position
  }

  next_step(files, steps, position + 1, direction, path)
}

pub spec fn next_hop(
  files: [File],
  steps: [Step],
  position: Int,
  direction: Direction,
  path: [u8],
) -> Hop {
  require 0 <= position <= steps.size

  found = next_step(files, steps, position, direction, path)
  if found == steps.size { :stays } else { step_hop(files, steps[found], direction, path) }
}

pub spec fn Route.is_for(self, files: [File], steps: [Step], direction: Direction) -> Bool {
  are_first_hops(@first_hops, files, steps, 0, direction)
    and are_next_hops(@next_hops, files, steps, 0, direction)
}

spec fn are_first_hops(
  hops: Map<[u8], Hop>,
  files: [File],
  steps: [Step],
  position: Int,
  direction: Direction,
) -> Bool {
  require 0 <= position <= steps.size

  every path: [u8] {
    (hops.get(path) else :stays) == next_hop(files, steps, position, direction, path)
  }
}

spec fn are_next_hops(
  hops: [Hop],
  files: [File],
  steps: [Step],
  position: Int,
  direction: Direction,
) -> Bool {
  require 0 <= position <= steps.size

  hops.size == files.size and every i in position..steps.size {
    steps[i].end <= files.size and every at in steps[i].first..steps[i].end {
      hops[at] == next_hop(files, steps, i + 1, direction, exit_path(files[at], direction))
    }
  }
}

// No file is in two of the steps.
spec fn are_apart(files: [File], steps: [Step]) -> Bool {
  every i, step in steps {
    is_step(files, step.first, step.end)
      and every j in 0..i { steps[j].end <= step.first or step.end <= steps[j].first }
  }
}
