// Follows a line through all of a patch's steps.

import ../reader/files { File }
import ./numbering { Direction, Numbering, carries, drops }
import ./paths { FolderCount, FilePaths }
import ./routes { Hop, Route, is_shared, merges, next_hop, next_step, shares_nothing, step_hop }
import ./steps { Step, are_steps, is_step, split_into_steps }

// Where a line ends up.
pub type Destination =
  // Its path and number on the other side of the patch.
  | place(path: [u8], number: Int)
  // The patch removes it or, going back, adds it. file is the position in the patch's files of the
  // one that does so, counting from 0, and number is the line's number there.
  | gone(file: Size, number: Int)
  // The patch doesn't say, or there can be no such line.
  | unknown

// A patch that's been prepared for questions about its lines. It borrows the patch.
pub type LineMap {
  files: [File],
  folders: ProofOnly<FolderCount>,
  steps: ProofOnly<List<Step>>,
  paths: List<FilePaths>,
  numberings: List<Numbering>,
  forward_route: Route,
  back_route: Route,
}
  claim are_steps(@files, @steps)
  claim @paths.size == @files.size and @numberings.size == @files.size
  claim every at, file in @files { @paths[at] == FilePaths(file, @folders) }
  claim every at, file in @files { identical(@numberings[at].file, file) }
  claim @forward_route.is_for(@paths, @steps, :forward)
  claim @back_route.is_for(@paths, @steps.reversed(), :back)

pub fn map_lines(files: [File], folders: FolderCount) -> LineMap {
  claim identical(patch_files(result), files) and dropped_folders(result) == folders

  steps = split_into_steps(files)
  paths = files.map(file => FilePaths(file, folders))
  LineMap {
    files,
    folders: proof_only(folders),
    steps: proof_only(steps),
    numberings: files.map(file => Numbering(file)),
    forward_route: Route(paths, steps, :forward, may_share: folders > 0),
    back_route: Route(paths, steps.reversed(), :back, may_share: folders > 0),
    paths,
  }
}

// Where the line that has this path and number before the patch is after it.
pub fn LineMap.forward(self, path: [u8], number: Int) -> Destination {
  claim result == journey(self, :forward, path, number)
  claim never panics
  claim terminates

  @follow(:forward, path, number)
}

// Where the line that has this path and number after the patch was before it.
pub fn LineMap.back(self, path: [u8], number: Int) -> Destination {
  claim result == journey(self, :back, path, number)
  claim never panics
  claim terminates

  @follow(:back, path, number)
}

fn LineMap.follow(self, direction: Direction, start_path: [u8], start_number: Int) -> Destination {
  claim result == journey(self, direction, start_path, start_number)

  if start_number < 1 { return :unknown }

  spec steps = steps_in_order(self, direction)
  spec var position = 0
  spec var is_merged = false
  route = if direction == :forward { @forward_route } else { @back_route }
  var path = start_path, number = start_number, hop = route.first_hop(start_path)
  while hop is :through(file) {
    invariant hop
      == if is_merged { Hop.lost } else { next_hop(@paths, steps, position, direction, path) }
    invariant if is_merged {
      journey(self, direction, start_path, start_number) == :unknown
    }

    invariant is_merged
      or after_steps(self, steps, position, direction, :place(path, number))
        == journey(self, direction, start_path, start_number)
    decreases steps.size - position

    proof other_steps_change_nothing(self, steps, position, direction, path, number)
    spec position = next_step(@paths, steps, position, direction, path) + 1
    spec is_merged = merges(@paths, steps[position - 1], direction, file)
    match @numberings[file].follow(direction, number) {
      :kept(far_number) => number = far_number
      :gone => return :gone(file, number)
      :unknown => return :unknown
    }

    path = @paths[file].exit(direction)
    hop = route.next_hops[file]
  }

  proof other_steps_change_nothing(self, steps, position, direction, path, number)
  if hop is :lost { :unknown } else { :place(path, number) }
}

// The claims above are written in terms of these definitions.

pub spec fn patch_files(lines: LineMap) -> [File] { lines.files }

pub spec fn dropped_folders(lines: LineMap) -> FolderCount { lines.folders }

pub spec fn steps_in_order(lines: LineMap, direction: Direction) -> [Step] {
  if direction == :forward { lines.steps } else { lines.steps.reversed() }
}

// Where a line ends up if it takes every step in turn.
pub spec fn journey(lines: LineMap, direction: Direction, path: [u8], number: Int) -> Destination {
  if number < 1 { return :unknown }
  after_steps(lines, steps_in_order(lines, direction), 0, direction, :place(path, number))
}

// The line takes the steps from this position on.
pub spec fn after_steps(
  lines: LineMap,
  steps: [Step],
  position: Int,
  direction: Direction,
  start: Destination,
) -> Destination {
  require 0 <= position <= steps.size
  claim if start is not :place(_, _) { result == start }
  decreases steps.size - position

  if position == steps.size { return start }
  after_steps(
    lines,
    steps,
    position + 1,
    direction,
    after_step(lines, steps[position], direction, start),
  )
}

spec fn after_step(
  lines: LineMap,
  step: Step,
  direction: Direction,
  start: Destination,
) -> Destination {
  :place(path, number) = start else return start
  if number < 1 { return :unknown }
  match step_hop(lines.paths, step, direction, path) {
    :stays => start
    :lost => :unknown
    :through(file) => match lines.numberings[file].follow(direction, number) {
      :kept(_) if merges(lines.paths, step, direction, file) => :unknown
      :kept(far_number) => :place(lines.paths[file].exit(direction), far_number)
      :gone => :gone(file, number)
      :unknown => :unknown
    }
  }
}

// With no folder dropped, lines follow the paths as they were read, and none of those is shared.
pub proof fn whole_paths_are_followed(lines: LineMap, direction: Direction) {
  require dropped_folders(lines) == 0

  claim every at, file in lines.files {
    (near_path, far_path) = match direction {
      :forward =>
        (if file.change is :copied(_, _) { none } else { file.old_path() }, file.new_path())
      :back => (file.new_path(), file.old_path())
    }

    lines.paths[at].entry(direction) == near_path
      and (far_path is none or far_path == lines.paths[at].exit(direction))
  }

  claim every step in steps_in_order(lines, direction) { shares_nothing(lines.paths, step) }
}

// A line can skip to the next step that names its path.
proof fn other_steps_change_nothing(
  lines: LineMap,
  steps: [Step],
  position: Int,
  direction: Direction,
  path: [u8],
  number: Int,
) {
  require 0 <= position <= steps.size and number >= 1

  spec next = next_step(lines.paths, steps, position, direction, path)
  claim after_steps(lines, steps, position, direction, :place(path, number))
    == after_steps(lines, steps, next, direction, :place(path, number))
  claim next == steps.size or step_hop(lines.paths, steps[next], direction, path) is not :stays

  decreases steps.size - position

  if position < next {
    other_steps_change_nothing(lines, steps, position + 1, direction, path, number)
  }
}

// Going back from where the steps from this position on took a line undoes just those steps.
pub proof fn last_steps_are_undone(lines: LineMap, position: Int, start: Destination) {
  spec steps = steps_in_order(lines, :forward)
  spec back_steps = steps_in_order(lines, :back)

  require 0 <= position <= steps.size
  require start is :place(_, number) and number >= 1

  spec end = after_steps(lines, steps, position, :forward, start)
  claim if end is :place(_, number) {
    number >= 1
      and after_steps(lines, back_steps, 0, :back, end)
        == after_steps(lines, back_steps, steps.size - position, :back, start)
  }

  decreases steps.size - position

  if position < steps.size {
    next = after_step(lines, steps[position], :forward, start)
    if next is :place(_, _) {
      step_is_undone(lines, steps[position], start)
      last_steps_are_undone(lines, position + 1, next)
    }
  }
}

proof fn step_is_undone(lines: LineMap, step: Step, start: Destination) {
  require is_step(lines.files, step.first, step.end)

  spec end = after_step(lines, step, :forward, start)
  claim if end is :place(_, number) { number >= 1 and after_step(lines, step, :back, end) == start }

  if start is :place(path, number)
      and end is :place(far_path, far_number)
      and step_hop(lines.paths, step, :forward, path) is :through(file) {
    prove carries(lines.files[file], :back, far_number, number)
  }
}

// No later step gives a place to a line whose file drops it, or is binary.
pub proof fn file_decides(
  lines: LineMap,
  direction: Direction,
  position: Size,
  file: Size,
  path: [u8],
  number: Int,
) {
  spec steps = steps_in_order(lines, direction)

  require position < steps.size and steps[position].first <= file < steps[position].end
  require file < patch_files(lines).size and number >= 1
  require FilePaths(patch_files(lines)[file], dropped_folders(lines)).entry(direction) == path

  spec end = after_steps(lines, steps, position, direction, :place(path, number))
  spec followed = patch_files(lines)[file]
  claim if drops(followed, direction, number) {
    end
      == if is_shared(lines.paths, steps[position], direction, path) {
        Destination.unknown
      } else {
        :gone(file, number)
      }
  }

  claim if followed.is_binary { end is not :place(_, _) }
}

// A line takes the first few steps, and then the rest from wherever those left it.
pub proof fn steps_are_taken_in_turn(
  lines: LineMap,
  steps: [Step],
  position: Int,
  middle: Int,
  direction: Direction,
  start: Destination,
) {
  require 0 <= position <= middle <= steps.size

  spec halfway = after_steps(lines, steps[..middle], position, direction, start)
  claim after_steps(lines, steps, position, direction, start)
    == after_steps(lines, steps, middle, direction, halfway)

  decreases middle - position

  if position < middle {
    next = after_step(lines, steps[position], direction, start)
    steps_are_taken_in_turn(lines, steps, position + 1, middle, direction, next)
  }
}
