// Compares a LineMap with a plain version of the rules in NOTES.md, on drawn patches. The plain one
// works from what was drawn, takes every step in turn, and shares no code with the package.

import random
import unidiff { FolderCount }
import ./helpers { accepted }

type Kind = modified | renamed | copied | created | deleted
type Answer = place(Text, Int) | gone(Int, Int) | unknown

// A hunk, with a mark for each line, and the length in each version of the stretch above it.
data Piece { old_gap: Int, new_gap: Int, marks: Text }

data Entry {
  has_commentary: Bool,
  kind: Kind,
  old_path: Text,
  new_path: Text,
  is_binary: Bool,
  pieces: List<Piece>,
  lacks_newline: Bool,
}

fn draw_entry(edit rng: random.Rng, paths: [Text]) -> Entry {
  kind = Kind.all[rng.below(Kind.all.size)]
  old_path = paths[rng.below(paths.size)]
  pieces = List.filled_by(rng.below(4), _ => draw_piece(edit rng, kind))
  Entry {
    has_commentary: rng.below(4) == 0,
    kind,
    old_path,
    new_path: if kind is :renamed | :copied { paths[rng.below(paths.size)] } else { old_path },
    is_binary: pieces.is_empty() and rng.below(3) == 0,
    lacks_newline: pieces.last()?.marks.is_empty() == false and rng.below(5) == 0,
    pieces,
  }
}

fn draw_piece(edit rng: random.Rng, kind: Kind) -> Piece {
  size = rng.below(4)
  if kind is :created {
    return Piece { old_gap: 0, new_gap: 0, marks: "+".repeat(size) }
  }

  if kind is :deleted {
    return Piece { old_gap: 0, new_gap: 0, marks: "-".repeat(size) }
  }

  old_gap = rng.below(3)
  Piece {
    old_gap,
    new_gap: if rng.below(6) == 0 { rng.below(3) } else { old_gap },
    marks: List.filled_by(size, _ => [" ", "-", "+"][rng.below(3)]).join(""),
  }
}

fn Entry.text(self) -> Text {
  var text: Text = if @has_commentary { "\n" } else { "" }
  text.add("diff --git a/{@old_path} b/{@new_path}\n")
  text.add(match @kind {
    :modified => "index 1..2 100644\n"
    :renamed => "rename from {@old_path}\nrename to {@new_path}\n"
    :copied => "copy from {@old_path}\ncopy to {@new_path}\n"
    :created => "new file mode 100644\n"
    :deleted => "deleted file mode 100644\n"
  })

  old_name: Text = if @kind is :created { "/dev/null" } else { "a/{@old_path}" }
  new_name: Text = if @kind is :deleted { "/dev/null" } else { "b/{@new_path}" }
  if @is_binary { text.add("Binary files {old_name} and {new_name} differ\n") }
  if not @pieces.is_empty() { text.add("--- {old_name}\n+++ {new_name}\n") }

  var old_above = 0, new_above = 0
  for Piece { old_gap, new_gap, marks } in @pieces {
    (old_count, new_count) = (marks.size - marks.count("+"), marks.size - marks.count("-"))
    old_start = old_above + old_gap + min(old_count, 1)
    new_start = new_above + new_gap + min(new_count, 1)
    text.add("@@ -{old_start},{old_count} +{new_start},{new_count} @@\n")
    for mark in marks.chars { text.add("{mark}line\n") }
    old_above += old_gap + old_count
    new_above += new_gap + new_count
  }

  if @lacks_newline { text.add("\\ No newline at end of file\n") }
  text
}

// Goes down the file a line at a time. position is the entry's place in the patch.
fn Entry.follow(self, position: Int, is_forward: Bool, number: Int) -> Answer {
  if @kind == (if is_forward { Kind.deleted } else { :created }) { return :gone(position, number) }
  if @is_binary { return :unknown }

  path = if is_forward { @new_path } else { @old_path }
  (leaves, arrives) = if is_forward { ('-', '+') } else { ('+', '-') }
  var here = 0, there = 0
  for Piece { old_gap, new_gap, marks } in @pieces {
    if number <= here + (if is_forward { old_gap } else { new_gap }) {
      return if old_gap == new_gap { :place(path, there + number - here) } else { :unknown }
    }

    here += if is_forward { old_gap } else { new_gap }
    there += if is_forward { new_gap } else { old_gap }
    for mark in marks.chars {
      if mark != arrives { here += 1 }
      if mark != leaves { there += 1 }
      if here == number {
        return if mark == leaves { :gone(position, number) } else { :place(path, there) }
      }
    }
  }

  if @lacks_newline { return :unknown }
  :place(path, Int.of(i128(there) + number - here) else return :unknown)
}

fn Entry.has_old(self, path: Str) -> Bool { @kind != :created and @old_path == path }

fn Entry.has_new(self, path: Str) -> Bool { @kind != :deleted and @new_path == path }

fn Entry.clashes(self, other: Entry) -> Bool {
  (@has_new(other.new_path) and other.has_new(@new_path))
    or (@kind != :copied
      and other.kind != :copied
      and @has_old(other.old_path)
      and other.has_old(@old_path))
}

// The positions of each step's entries.
fn steps_of(entries: [Entry]) -> List<List<Int>> {
  var steps = List<List<Int>>()
  for at, entry in entries {
    is_first = steps.last()?.any(other => entry.clashes(entries[other])) else true
    if is_first or entry.has_commentary { steps.push([]) }
    steps[steps.size - 1].push(at)
  }

  steps
}

// Goes along the path a byte at a time. A folder ends at the last of its slashes.
fn shortened(path: Str, folders: Int) -> Text {
  var start = 0, left = folders
  for at, byte in path.bytes {
    if left > 0 and byte == '/' and path.get(at + 1) != '/' {
      start = at + 1
      left -= 1
    }
  }

  path[start..]
}

fn Entry.without(self, folders: Int) -> Entry {
  Entry { ..self, old_path: shortened(@old_path, folders), new_path: shortened(@new_path, folders) }
}

fn take_step(entries: [Entry], step: [Int], is_forward: Bool, path: Str, number: Int) -> Answer {
  as_old = step.filter(at => entries[at].has_old(path) and entries[at].kind != :copied)
  as_new = step.filter(at => entries[at].has_new(path))
  (followed, other) = if is_forward { (as_old, as_new) } else { (as_new, as_old) }
  if followed.is_empty() and other.is_empty() { return :place(path, number) }
  [own] = followed else return :unknown
  answer = entries[own].follow(own, is_forward, number)
  is_merged = step.any(at => at != own and entries[at].has_new(entries[own].new_path))
  if is_forward and is_merged and answer is :place(_, _) { :unknown } else { answer }
}

fn plain_answer(
  entries: [Entry],
  folders: Int,
  is_forward: Bool,
  start_path: Str,
  start_number: Int,
) -> Answer {
  if start_number < 1 { return :unknown }
  steps = if is_forward { steps_of(entries) } else { steps_of(entries).reversed() }
  short_entries = entries.map(entry => entry.without(folders))
  var answer: Answer = :place(start_path, start_number)
  for step in steps {
    :place(path, number) = answer else break
    answer = take_step(short_entries, step, is_forward, path, number)
  }

  answer
}

const numbers: List<Int> = [-1, 0, 1, 2, 3, 4, 5, 6, 7, 9, 12, 20, Int.max_value() - 1]

// Draws a patch that names some of the paths, and asks about each of them, whole and shortened.
fn check_drawn_patch(edit rng: random.Rng, paths: [Text], folders: FolderCount) {
  entries = List.filled_by(1 + rng.below(6), _ => draw_entry(edit rng, paths))
  text = entries.map(entry => entry.text()).join("")
  patch = accepted(text)
  lines = patch.line_map(folders)
  for path in Set.of(paths.flat_map(whole => [whole, shortened(whole, folders)])) {
    for number in numbers {
      for is_forward in [true, false] {
        found = if is_forward { lines.forward(path, number) } else { lines.back(path, number) }
        answer: Answer = match found {
          :place(far_path, far_number) => :place(far_path.utf8_lossy(), far_number)
          :gone(file, at) => :gone(file, at)
          :unknown => :unknown
        }

        question = (text, folders, is_forward, path, number)
        expect (question, answer)
          == (question, plain_answer(entries, folders, is_forward, path, number))
      }

      if lines.forward(path, number) is :place(new_path, new_number) {
        expect (text, lines.back(new_path, new_number)) == (text, :place(path, number))
      }
    }
  }
}

test "every answer is the plain version's, and every place leads back" (seed: u64) {
  var rng = random.new(seed)
  for _ in 0..10 { check_drawn_patch(edit rng, ["x", "y", "z"], 0) }
}

test "that holds with folders dropped, which can give several files one path" (seed: u64) {
  var rng = random.new(seed)
  counts: List<FolderCount> = [0, 1, 1, 2, Int.max_value()]
  for folders in counts {
    check_drawn_patch(edit rng, ["x", "p/x", "q//x", "p/y", "q/y", "p/q/x"], folders)
  }
}
