// Follows a line through all of a patch's steps.

import /reader/files { File }
import ./numbering { Direction, Numbering }
import ./routes { Route, exit_path }
import ./steps { split_into_steps }

// Where a line ends up.
pub type Destination =
  // Its path and number on the other side of the patch.
  | place(path: [u8], number: Int)
  // The patch removes it or, going back, adds it. file is the position in the patch's files of the
  // one that does so, counting from 0, and number is the line's number there.
  | gone(file: Size, number: Int)
  // The patch doesn't say, or there can be no such line.
  | unknown

// A patch that's been prepared for questions about its lines. It borrows the patch.
pub type LineMap { numberings: List<Numbering>, forward_route: Route, back_route: Route }

pub fn map_lines(files: [File]) -> LineMap {
  steps = split_into_steps(files)
  LineMap {
    numberings: files.map(file => Numbering(file)),
    forward_route: Route(files, steps, :forward),
    back_route: Route(files, steps.reversed(), :back),
  }
}

// Where the line that has this path and number before the patch is after it.
pub fn LineMap.forward(self, path: [u8], number: Int) -> Destination {
  @follow(:forward, path, number)
}

// Where the line that has this path and number after the patch was before it.
pub fn LineMap.back(self, path: [u8], number: Int) -> Destination { @follow(:back, path, number) }

fn LineMap.follow(self, direction: Direction, start_path: [u8], start_number: Int) -> Destination {
  if start_number < 1 { return :unknown }

  route = if direction == :forward { @forward_route } else { @back_route }
  var path = start_path, number = start_number, hop = route.first_hop(start_path)
  while hop is :through(file) {
    numbering = @numberings[file]
    match numbering.follow(direction, number) {
      :kept(far_number) => number = far_number
      :gone => return :gone(file, number)
      :unknown => return :unknown
    }

    path = exit_path(numbering.file, direction)
    hop = route.hop_after(file)
  }

  if hop is :lost { :unknown } else { :place(path, number) }
}
