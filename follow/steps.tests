import unidiff
import ../tests/helpers { copying, renaming }

// How many files each step has.
fn sizes(pieces: [Text]) -> List<Int> {
  text = pieces.join("")
  patch = unidiff.parse(text)
  split_into_steps(patch.files).map(step => step.end - step.first)
}

const creating_x = "diff --git a/x b/x\nnew file mode 100644\n"
const deleting_x = "diff --git a/x b/x\ndeleted file mode 100644\n"

test "a patch with no files has no steps" { expect sizes(["Just prose\n"]).is_empty() }

test "any commentary begins a step" {
  prose: Text = each("Next commit\n", "\n")
  expect sizes([prose, renaming("a", "b"), prose, renaming("c", "d"), renaming("e", "f")]) == [1, 2]
}

test "a step can swap two names, or delete and create one" {
  expect sizes([renaming("x", "y"), renaming("y", "x")]) == [2]
  expect sizes([deleting_x, creating_x]) == [2]
}

test "a new path that's already in the step begins another" {
  expect sizes([creating_x, renaming("a", "b"), renaming("y", "x")]) == [2, 1]
  expect sizes([copying("a", "x"), copying("b", "x")]) == [1, 1]
}

test "so does an old path, unless either file is a copy" {
  expect sizes([renaming("x", "y"), deleting_x]) == [1, 1]
  expect sizes([copying("x", "a"), renaming("x", "y"), copying("x", "b")]) == [3]
}

test "a path in an earlier step doesn't count" {
  expect sizes([creating_x, deleting_x, creating_x, deleting_x]) == [2, 2]
}
