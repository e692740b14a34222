// Divides a patch into steps, such as commits. A step's files all change at once.

import /reader/files { File }
import ./numbering { Direction }

// The step has the patch's files from first up to end.
pub data Step { first: Size, end: Size }

// The path of the lines that follow this file, or none if no line does.
pub fn entry_path(file: File, direction: Direction) -> [u8]? {
  match direction {
    :forward => if file.change is :copied(_, _) { none } else { file.old_path() }
    :back => file.new_path()
  }
}

// The text can't always settle where a commit ends. So a step goes on until there's commentary, or
// until a line would have two files to follow.
pub fn split_into_steps(files: [File]) -> List<Step> {
  var steps = List<Step>(), first = 0
  while first < files.size {
    end = step_end(files, first)
    steps.push(Step { first, end })
    first = end
  }

  steps
}

fn step_end(files: [File], first: Size) -> Size {
  var old_paths = Set<[u8]>(), new_paths = Set<[u8]>()
  for at in first..files.size {
    file = files[at]
    if at > first and not file.commentary.is_empty() { return at }
    if entry_path(file, :forward) is some(path) and not old_paths.add(path) { return at }
    if entry_path(file, :back) is some(path) and not new_paths.add(path) { return at }
  }

  files.size
}
