// Compares `parse` with a plain rule for when a git header's names agree. The plain one tries every
// space on the "diff --git" line, and shares no code with the reader.

import random
import ./helpers { contradiction, error_of }

data Names { before: Text, after: Text }

const null = "/dev/null"

// No name here needs an escape.
fn unquoted(name: Str) -> Text? {
  inside = name.strip_prefix("\"") else return name
  bare = try inside.strip_suffix("\"")
  if bare.has('"') { none } else { bare }
}

fn splits_of(line: Str) -> List<Names> {
  var splits = List<Names>()
  for at, byte in line.bytes {
    if byte == ' '
        and unquoted(line[..at]) is some(before)
        and unquoted(line[at + 1..]) is some(after) {
      splits.push(Names { before, after })
    }
  }

  splits
}

// A folder ends with all of its slashes.
fn after_folder(name: Str) -> Text? {
  var rest = try name.cut('/').1
  while rest.starts_with("/") { rest = rest[1..] }
  rest
}

// What's left if the names differ in no more than their first folder.
fn Names.common(self) -> Text? {
  if @before == @after { return @before }
  rest = try after_folder(@before)
  if after_folder(@after) == rest { rest } else { none }
}

fn Names.paths(self) -> Names {
  if @common() is some(path) { return Names { before: path, after: path } }
  is_usual =
    (@before == null or @before.starts_with("a/")) and (@after == null or @after.starts_with("b/"))
  is_swapped = @before.starts_with("b/") and @after.starts_with("a/")
  if not is_usual and not is_swapped { return self }
  Names {
    before: if @before == null {
      null
    } else {
      after_folder(@before) else panic("it has a prefix")
    },
    after: if @after == null { null } else { after_folder(@after) else panic("it has a prefix") },
  }
}

fn Names.allows(self, other: Names) -> Bool {
  (@before == null or @before == other.before) and (@after == null or @after == other.after)
}

// Whether the names are one path, after prefixes that are empty or end in a slash.
fn Names.could_be_one_file(self) -> Bool { @before.split('/').last() == @after.split('/').last() }

// The submodule's folder that these names put a rename in, or none if they're of other files.
fn Names.folder_of(self, rename: Names) -> Text? {
  if not "/{@before}".ends_with("/{rename.before}") { return none }
  if not "/{@after}".ends_with("/{rename.after}") { return none }
  folders = Names {
    before: @before.trim_suffix(rename.before),
    after: @after.trim_suffix(rename.after),
  }

  some(folders.common() else "")
}

const words: List<Text> = [
  "x", "y", "a/x", "b/x", "a/y", "b/y", "i/x", "a/s/x", "b/s/x", "b/s/y", "a//x", "b///y", "b//s/y",
]

fn draw_name(edit rng: random.Rng) -> Text {
  List.filled_by(1 + rng.below(3), _ => words[rng.below(words.size)]).join(" ")
}

// Two names that may have spaces, and that often share a path.
fn draw_names(edit rng: random.Rng) -> Names {
  before = draw_name(edit rng)
  Names {
    before,
    after: if rng.below(3) == 0 { near(edit rng, before) } else { draw_name(edit rng) },
  }
}

// The name itself, or one that has gained or lost something at its start.
fn near(edit rng: random.Rng, name: Str) -> Text {
  path = after_folder(name) else name
  choices: List<Text> = [
    name,
    name,
    path,
    "a/{path}",
    "b/{path}",
    "w/{path}",
    "a//{path}",
    "b//{path}",
    "b/{name}",
    name.cut(' ').1 else name,
  ]
  choices[rng.below(choices.size)]
}

fn draw_near(edit rng: random.Rng, names: Names) -> Names {
  Names { before: near(edit rng, names.before), after: near(edit rng, names.after) }
}

fn draw_line(edit rng: random.Rng, names: Names) -> Text {
  [names.before, names.after]
    .map(name => if rng.below(6) == 0 { "\"{name}\"" } else { name })
    .join(" ")
}

// The hunk has no lines, so it suits any kind of change.
fn labels_text(labels: Names) -> Text {
  "--- {labels.before}\t\n+++ {labels.after}\t\n@@ -0,0 +0,0 @@\n"
}

fn expect_verdict(text: Str, agrees: Bool) {
  expect (text, error_of(text)) == (text, if agrees { none } else { some(contradiction) })
}

test "a header with a mode is accepted just if a split that counts has its labels' paths" (
  seed: u64,
) {
  var rng = random.new(seed)
  for _ in 0..100 {
    names = draw_names(edit rng)
    line = draw_line(edit rng, names)
    Names { before, after } = draw_near(edit rng, names)
    for (field, labels) in [
      ("old mode", Names { before, after }),
      ("new mode", Names { before, after }),
      ("new file mode", Names { before: null, after }),
      ("deleted file mode", Names { before, after: null }),
    ] {
      twins = splits_of(line).filter(split => split.common() is not none)
      needs_twins = (labels.before == null or labels.after == null) and not twins.is_empty()
      splits = if needs_twins { twins } else { splits_of(line) }
      agrees = splits.any(split => labels.allows(split) or labels.paths().allows(split.paths()))
      header = "diff --git {line}\n{field} 100644\n"
      expect_verdict(header + labels_text(labels), agrees)

      // With the hashes of a file that isn't empty, it may be git's own under odd prefixes.
      is_from_git = splits_of(line).any(split => labels.allows(split) and split.could_be_one_file())
      expect_verdict("{header}index 1..2\n{labels_text(labels)}", agrees or is_from_git)
    }
  }
}

test "a rename or a copy is accepted just if some split has its paths" (seed: u64) {
  var rng = random.new(seed)
  for _ in 0..100 {
    names = draw_names(edit rng)
    line = draw_line(edit rng, names)
    labels = draw_near(edit rng, names)
    verb = if rng.below(2) == 0 { "rename" } else { "copy" }
    ends = Names {
      before: names.before.cut_last('/').1 else "x",
      after: names.after.cut_last('/').1 else "y",
    }

    for rename in [ends, draw_near(edit rng, names)] {
      header = "diff --git {line}\n{verb} from {rename.before}\n{verb} to {rename.after}\n"
      folders = splits_of(line).filter_map(split => split.folder_of(rename))
      expect_verdict(header, agrees: not folders.is_empty())
      expect_verdict(
        header + labels_text(labels),
        agrees: labels.folder_of(rename) is some(folder) and folders.has(folder),
      )
    }
  }
}
