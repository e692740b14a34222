// Reads a patch from standard input, and lists the lines that it touches in each file.

import io
import unidiff { File }

fn title(file: File) -> Text {
  path = file.path().utf8_lossy()
  match file.change {
    :created(_) => "created {path}"
    :deleted(_) => "deleted {path}"
    :modified(_, _) => "modified {path}"
    :renamed(source, _) => "renamed {source.utf8_lossy()} -> {path}"
    :copied(source, _) => "copied {source.utf8_lossy()} -> {path}"
  }
}

fn print_file(file: File) {
  Console.print("{title(file)}{if file.is_binary { " (binary)" } else { "" }}")
  for hunk in file.hunks {
    for line in hunk.lines {
      match line.change {
        :removed(number) => Console.print("  -{number} {line.text.utf8_lossy()}")
        :added(number) => Console.print("  +{number} {line.text.utf8_lossy()}")
        :kept(_, _) => continue
      }

      if not line.has_newline { Console.print("  (no newline)") }
    }
  }
}

fn main() -> u8 {
  text = io.read_stdin()
  patch = unidiff.parse(text) catch e {
    Log.line("{e}")
    return 1
  }

  for file in patch.files { print_file(file) }
  0
}
