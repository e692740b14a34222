// Divides a patch into steps, such as commits. A step's files all change at once.

import ../reader/files { File }
import ./paths { whole_paths }

// The step has the patch's files from first up to end.
pub data Step { first: Size, end: Size }

// The text can't always settle where a commit ends. So a step goes on until there's commentary, or
// until a line would have two files to follow.
pub fn split_into_steps(files: [File]) -> List<Step> {
  claim are_steps(files, result)

  var steps = List<Step>(), first = 0
  while first < files.size {
    invariant first <= files.size and are_first_steps(files, steps, first)
    decreases files.size - first

    end = step_end(files, first)
    steps.push(Step { first, end })
    first = end
  }

  steps
}

fn step_end(files: [File], first: Size) -> Size {
  require first < files.size
  claim is_step(files, first, result)

  var old_paths = Set<[u8]>(), new_paths = Set<[u8]>()
  for at in first..files.size {
    invariant every later in first + 1..at { joins(files, first, later) }
    invariant every path: [u8] {
      old_paths.has(path) == any i in first..at { whole_paths(files[i]).entry(:forward) == path }
    }

    invariant every path: [u8] {
      new_paths.has(path) == any i in first..at { whole_paths(files[i]).entry(:back) == path }
    }

    file = files[at]
    if at > first and not file.commentary.is_empty() { return at }
    paths = whole_paths(file)
    if paths.entry(:forward) is some(path) and not old_paths.add(path) { return at }
    if paths.entry(:back) is some(path) and not new_paths.add(path) { return at }
  }

  files.size
}

// The claims above are written in terms of these definitions.

// The steps have all of the files, in order, and each is as long as it can be.
pub spec fn are_steps(files: [File], steps: [Step]) -> Bool {
  are_first_steps(files, steps, files.size)
}

spec fn are_first_steps(files: [File], steps: [Step], end: Int) -> Bool {
  (every i, step in steps {
    is_step(files, step.first, step.end)
      and step.first == (if i == 0 { 0 } else { steps[i - 1].end })
      and step.end <= end
      and every earlier in 0..i { steps[earlier].end <= step.first }
  }) and end == if steps.size == 0 { 0 } else { steps[steps.size - 1].end }
}

pub spec fn is_step(files: [File], first: Int, end: Int) -> Bool {
  0 <= first < end <= files.size
    and (every at in first + 1..end { joins(files, first, at) })
    and (end == files.size or not joins(files, first, end))
}

// Whether the file at this position can be in one step with those from first up to it.
spec fn joins(files: [File], first: Int, at: Int) -> Bool {
  require 0 <= first <= at < files.size

  files[at].commentary.size == 0 and every i in first..at { not clash(files[i], files[at]) }
}

spec fn clash(file: File, other: File) -> Bool {
  (file.new_path() is some(path) and other.new_path() == path)
    or (file.old_path() is some(path)
      and other.old_path() == path
      and file.change is not :copied(_, _)
      and other.change is not :copied(_, _))
}
