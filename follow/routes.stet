// Links each file to the next one that its lines meet, so that a question spends no time on the
// steps that don't name its path.

import ./numbering { Direction }
import ./paths { FilePaths }
import ./steps { Step }

// What happens next to the lines at some path.
pub type Hop =
  // They follow this one of the patch's files.
  | through(file: Size)
  // A step names the path only on its far side, or can't tell it from another file's.
  | lost
  // No step that's left names the path.
  | stays

pub type Route {
  // The first hop from each path that the patch names.
  pub readonly first_hops: Map<[u8], Hop>,
  // The hop that comes after each file.
  pub readonly next_hops: List<Hop>,
}

// There's an item in paths for each of the patch's files, and the steps are in the order that a
// line takes them. If may_share is false, it saves looking for shared paths.
pub fn Route.new(
  paths: [FilePaths],
  steps: [Step],
  direction: Direction,
  may_share: Bool,
) -> Route {
  proved require are_apart(paths, steps)
  proved require may_share or every step in steps { shares_nothing(paths, step) }
  claim result.is_for(paths, steps, direction)

  var first_hops = Map<[u8], Hop>(), next_hops = List.filled(paths.size, Hop.stays)
  for position, step in reverse steps {
    invariant are_first_hops(first_hops, paths, steps, position, direction)

    shared = if may_share { SharedPaths(paths, step, direction) } else { SharedPaths {} }

    // So far, first_hops only covers the steps after this one.
    for at in step.first..step.end {
      // The later steps' files are already linked, and so are this one's up to here.
      invariant are_next_hops(next_hops, paths, steps, position + 1, direction)
      invariant every done in step.first..at {
        next_hops[done] == hop_after(paths, steps, position, direction, done)
      }

      path = paths[at].exit(direction)
      next_hops[at] = if shared.exits.has(path) { :lost } else { first_hops.get(path) else :stays }
    }

    put_first(edit first_hops, paths, step, direction, shared.entries)
  }

  Route { first_hops, next_hops }
}

// Puts a step ahead of those that the hops already cover.
fn put_first(
  edit hops: Map<[u8], Hop>,
  paths: [FilePaths],
  step: Step,
  direction: Direction,
  shared: Set<[u8]>,
) {
  from paths

  proved require step.first <= step.end <= paths.size
  proved require every path: [u8] { shared.has(path) == is_shared(paths, step, direction, path) }
  claim every path: [u8] {
    hop = step_hop(paths, step, direction, path)
    hops.get(path) == if hop is :stays { (old hops).get(path) } else { some(hop) }
  }

  for at in step.first..step.end {
    invariant every path: [u8] {
      is_named = any i in step.first..at { paths[i].entry(direction.reversed()) == path }
      hops.get(path) == if is_named { some(Hop.lost) } else { (old hops).get(path) }
    }

    if paths[at].entry(direction.reversed()) is some(path) { hops[path] = :lost }
  }

  spec marked = hops
  for at in step.first..step.end {
    invariant every i in step.first..at {
      if paths[i].entry(direction) is some(path) {
        hops.get(path) == if shared.has(path) { Hop.lost } else { :through(i) }
      }
    }

    invariant every path: [u8] {
      hops.get(path) == marked.get(path)
        or any i in step.first..at { paths[i].entry(direction) == path }
    }

    if paths[at].entry(direction) is some(path) {
      hops[path] = if shared.has(path) { :lost } else { :through(at) }
    }
  }
}

// The paths that several of a step's files have. Steps are found from whole paths, so there are
// only any once folders are dropped.
data SharedPaths {
  // A line at one of these would have several files to follow.
  entries: Set<[u8]> = Set(),
  // A line that went forward to one of these couldn't come back.
  exits: Set<[u8]> = Set(),
}

fn SharedPaths.new(paths: [FilePaths], step: Step, direction: Direction) -> SharedPaths {
  proved require step.first <= step.end <= paths.size

  SharedPaths {
    entries: shared_entries(paths, step, direction),
    exits: if direction == :forward { shared_entries(paths, step, :back) } else { Set() },
  }
}

fn shared_entries(paths: [FilePaths], step: Step, direction: Direction) -> Set<[u8]> {
  proved require step.first <= step.end <= paths.size
  claim every path: [u8] { result.has(path) == is_shared(paths, step, direction, path) }

  var seen = Set<[u8]>(), shared = Set<[u8]>()
  for at in step.first..step.end {
    invariant every path: [u8] {
      seen.has(path) == any i in step.first..at { paths[i].entry(direction) == path }
    }

    invariant every path: [u8] {
      shared.has(path) == is_shared(paths, Step { first: step.first, end: at }, direction, path)
    }

    if paths[at].entry(direction) is some(path) and not seen.add(path) { shared.add(path) }
  }

  shared
}

pub fn Route.first_hop(self, path: [u8]) -> Hop { @first_hops.get(path) else :stays }

// The claims above are written in terms of these definitions.

// What one step does with the lines at a path.
pub spec fn step_hop(paths: [FilePaths], step: Step, direction: Direction, path: [u8]) -> Hop {
  claim if result is :through(at) {
    step.first <= at < step.end and at < paths.size and paths[at].entry(direction) == path
  }

  if not step.first <= step.end <= paths.size { return :stays }
  if is_shared(paths, step, direction, path) { return :lost }
  own = paths[step.first..step.end]
  if own.find_where(file_paths => file_paths.entry(direction) == path) is some(at) {
    return :through(step.first + at)
  }

  if own.any(file_paths => file_paths.entry(direction.reversed()) == path) { :lost } else { :stays }
}

pub spec fn is_shared(paths: [FilePaths], step: Step, direction: Direction, path: [u8]) -> Bool {
  step.end <= paths.size and any at in step.first..step.end {
    paths[at].entry(direction) == path
      and any earlier in step.first..at { paths[earlier].entry(direction) == path }
  }
}

pub spec fn shares_nothing(paths: [FilePaths], step: Step) -> Bool {
  every path: [u8] {
    not is_shared(paths, step, :forward, path) and not is_shared(paths, step, :back, path)
  }
}

// Whether this file takes its lines forward to a path that another file in the step has too.
pub spec fn merges(paths: [FilePaths], step: Step, direction: Direction, at: Size) -> Bool {
  require at < paths.size

  direction == :forward and is_shared(paths, step, :back, paths[at].exit(:forward))
}

// The position of the first step, from this one on, that names the path. It's steps.size if none
// does.
pub spec fn next_step(
  paths: [FilePaths],
  steps: [Step],
  position: Int,
  direction: Direction,
  path: [u8],
) -> Int {
  require 0 <= position <= steps.size
  claim position <= result <= steps.size
  decreases steps.size - position

  if position == steps.size or step_hop(paths, steps[position], direction, path) is not :stays {
    return position
  }

  next_step(paths, steps, position + 1, direction, path)
}

pub spec fn next_hop(
  paths: [FilePaths],
  steps: [Step],
  position: Int,
  direction: Direction,
  path: [u8],
) -> Hop {
  require 0 <= position <= steps.size

  found = next_step(paths, steps, position, direction, path)
  if found == steps.size { :stays } else { step_hop(paths, steps[found], direction, path) }
}

// The hop that comes after a file of the step at this position.
spec fn hop_after(
  paths: [FilePaths],
  steps: [Step],
  position: Int,
  direction: Direction,
  at: Size,
) -> Hop {
  require 0 <= position < steps.size and at < paths.size

  if merges(paths, steps[position], direction, at) { return :lost }
  next_hop(paths, steps, position + 1, direction, paths[at].exit(direction))
}

pub spec fn Route.is_for(self, paths: [FilePaths], steps: [Step], direction: Direction) -> Bool {
  are_first_hops(@first_hops, paths, steps, 0, direction)
    and are_next_hops(@next_hops, paths, steps, 0, direction)
}

spec fn are_first_hops(
  hops: Map<[u8], Hop>,
  paths: [FilePaths],
  steps: [Step],
  position: Int,
  direction: Direction,
) -> Bool {
  require 0 <= position <= steps.size

  every path: [u8] {
    (hops.get(path) else :stays) == next_hop(paths, steps, position, direction, path)
  }
}

spec fn are_next_hops(
  hops: [Hop],
  paths: [FilePaths],
  steps: [Step],
  position: Int,
  direction: Direction,
) -> Bool {
  require 0 <= position <= steps.size

  hops.size == paths.size and every i in position..steps.size {
    steps[i].end <= paths.size and every at in steps[i].first..steps[i].end {
      hops[at] == hop_after(paths, steps, i, direction, at)
    }
  }
}

// No file is in two of the steps.
spec fn are_apart(paths: [FilePaths], steps: [Step]) -> Bool {
  every i, step in steps {
    step.first <= step.end <= paths.size
      and every j in 0..i { steps[j].end <= step.first or step.end <= steps[j].first }
  }
}
