// Links each file to the next one that its lines meet, so that a question spends no time on the
// steps that don't name its path.

import ./numbering { Direction }
import ./paths { FilePaths }
import ./steps { Step }

// What happens next to the lines at some path.
pub type Hop =
  // They follow this one of the patch's files.
  | through(file: Size)
  // A step names the path only on its far side, or can't tell it from another file's.
  | lost
  // No step that's left names the path.
  | stays

pub type Route {
  // The first hop from each path that the patch names.
  pub readonly first_hops: Map<[u8], Hop>,
  // The hop that comes after each file.
  pub readonly next_hops: List<Hop>,
}

// The steps are in the order that a line takes them. Whole paths are never shared, so may_share
// saves looking for those that are.
pub fn Route.new(
  files: [FilePaths],
  steps: [Step],
  direction: Direction,
  may_share: Bool,
) -> Route {
  proved require are_apart(files, steps)
  proved require may_share or every step in steps { shares_nothing(files, step) }
  claim result.is_for(files, steps, direction)

  var first_hops = Map<[u8], Hop>(), next_hops = List.filled(files.size, Hop.stays)
  for position, step in reverse steps {
    invariant are_first_hops(first_hops, files, steps, position, direction)

    // Lines that went forward to a shared path couldn't come back.
    may_merge = may_share and direction == :forward
    merged: Set<[u8]> = if may_merge { shared_paths(files, step, :back) } else { Set() }
    shared: Set<[u8]> = if may_share { shared_paths(files, step, direction) } else { Set() }

    // So far, first_hops only covers the steps after this one.
    for at in step.first..step.end {
      invariant are_next_hops(next_hops, files, steps, position + 1, direction)
      invariant every done in step.first..at {
        next_hops[done] == hop_after(files, steps, position, direction, done)
      }

      path = files[at].exit(direction)
      next_hops[at] = if merged.has(path) { :lost } else { first_hops.get(path) else :stays }
    }

    put_first(edit first_hops, files, step, direction, shared)
  }

  Route { first_hops, next_hops }
}

// Puts a step ahead of those that the hops already cover.
fn put_first(
  edit hops: Map<[u8], Hop>,
  files: [FilePaths],
  step: Step,
  direction: Direction,
  shared: Set<[u8]>,
) {
  from files

  proved require step.first <= step.end <= files.size
  proved require every path: [u8] { shared.has(path) == is_shared(files, step, direction, path) }
  claim every path: [u8] {
    hop = step_hop(files, step, direction, path)
    hops.get(path) == if hop is :stays { (old hops).get(path) } else { some(hop) }
  }

  for at in step.first..step.end {
    invariant every path: [u8] {
      is_named = any i in step.first..at { files[i].entry(direction.reversed()) == path }
      hops.get(path) == if is_named { some(Hop.lost) } else { (old hops).get(path) }
    }

    if files[at].entry(direction.reversed()) is some(path) { hops[path] = :lost }
  }

  spec marked = hops
  for at in step.first..step.end {
    invariant every i in step.first..at {
      if files[i].entry(direction) is some(path) {
        hops.get(path) == if shared.has(path) { Hop.lost } else { :through(i) }
      }
    }

    invariant every path: [u8] {
      hops.get(path) == marked.get(path)
        or any i in step.first..at { files[i].entry(direction) == path }
    }

    if files[at].entry(direction) is some(path) {
      hops[path] = if shared.has(path) { :lost } else { :through(at) }
    }
  }
}

// The paths at which a line would have several of the step's files to follow. Steps are found from
// whole paths, so dropping folders can leave some.
fn shared_paths(files: [FilePaths], step: Step, direction: Direction) -> Set<[u8]> {
  proved require step.first <= step.end <= files.size
  claim every path: [u8] { result.has(path) == is_shared(files, step, direction, path) }

  var seen = Set<[u8]>(), shared = Set<[u8]>()
  for at in step.first..step.end {
    invariant every path: [u8] {
      seen.has(path) == any i in step.first..at { files[i].entry(direction) == path }
    }

    invariant every path: [u8] {
      shared.has(path) == is_shared(files, Step { first: step.first, end: at }, direction, path)
    }

    if files[at].entry(direction) is some(path) and not seen.add(path) { shared.add(path) }
  }

  shared
}

pub fn Route.first_hop(self, path: [u8]) -> Hop { @first_hops.get(path) else :stays }

// The claims above are written in terms of these definitions.

// What one step does with the lines at a path.
pub spec fn step_hop(files: [FilePaths], step: Step, direction: Direction, path: [u8]) -> Hop {
  claim if result is :through(at) {
    step.first <= at < step.end and at < files.size and files[at].entry(direction) == path
  }

  if not step.first <= step.end <= files.size { return :stays }
  if is_shared(files, step, direction, path) { return :lost }
  own = files[step.first..step.end]
  if own.find_where(file => file.entry(direction) == path) is some(at) {
    return :through(step.first + at)
  }

  if own.any(file => file.entry(direction.reversed()) == path) { :lost } else { :stays }
}

pub spec fn is_shared(files: [FilePaths], step: Step, direction: Direction, path: [u8]) -> Bool {
  step.end <= files.size and any at in step.first..step.end {
    files[at].entry(direction) == path
      and any earlier in step.first..at { files[earlier].entry(direction) == path }
  }
}

pub spec fn shares_nothing(files: [FilePaths], step: Step) -> Bool {
  every path: [u8] {
    not is_shared(files, step, :forward, path) and not is_shared(files, step, :back, path)
  }
}

// Whether this file takes its lines forward to a path that another file in the step has too.
pub spec fn merges(files: [FilePaths], step: Step, direction: Direction, at: Size) -> Bool {
  require at < files.size

  direction == :forward and is_shared(files, step, :back, files[at].exit(:forward))
}

// The position of the first step, from this one on, that names the path. It's steps.size if none
// does.
pub spec fn next_step(
  files: [FilePaths],
  steps: [Step],
  position: Int,
  direction: Direction,
  path: [u8],
) -> Int {
  require 0 <= position <= steps.size
  claim position <= result <= steps.size
  decreases steps.size - position

  if position == steps.size or step_hop(files, steps[position], direction, path) is not :stays {
    return position
  }

  next_step(files, steps, position + 1, direction, path)
}

pub spec fn next_hop(
  files: [FilePaths],
  steps: [Step],
  position: Int,
  direction: Direction,
  path: [u8],
) -> Hop {
  require 0 <= position <= steps.size

  found = next_step(files, steps, position, direction, path)
  if found == steps.size { :stays } else { step_hop(files, steps[found], direction, path) }
}

// The hop that comes after a file of the step at this position.
spec fn hop_after(
  files: [FilePaths],
  steps: [Step],
  position: Int,
  direction: Direction,
  at: Size,
) -> Hop {
  require 0 <= position < steps.size and at < files.size

  if merges(files, steps[position], direction, at) { return :lost }
  next_hop(files, steps, position + 1, direction, files[at].exit(direction))
}

pub spec fn Route.is_for(self, files: [FilePaths], steps: [Step], direction: Direction) -> Bool {
  are_first_hops(@first_hops, files, steps, 0, direction)
    and are_next_hops(@next_hops, files, steps, 0, direction)
}

spec fn are_first_hops(
  hops: Map<[u8], Hop>,
  files: [FilePaths],
  steps: [Step],
  position: Int,
  direction: Direction,
) -> Bool {
  require 0 <= position <= steps.size

  every path: [u8] {
    (hops.get(path) else :stays) == next_hop(files, steps, position, direction, path)
  }
}

spec fn are_next_hops(
  hops: [Hop],
  files: [FilePaths],
  steps: [Step],
  position: Int,
  direction: Direction,
) -> Bool {
  require 0 <= position <= steps.size

  hops.size == files.size and every i in position..steps.size {
    steps[i].end <= files.size and every at in steps[i].first..steps[i].end {
      hops[at] == hop_after(files, steps, i, direction, at)
    }
  }
}

// No file is in two of the steps.
spec fn are_apart(files: [FilePaths], steps: [Step]) -> Bool {
  every i, step in steps {
    step.first <= step.end <= files.size
      and every j in 0..i { steps[j].end <= step.first or step.end <= steps[j].first }
  }
}
