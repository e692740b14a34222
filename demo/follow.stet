// Follows lines through the patch that its first argument names. A second says how many leading
// folders to drop from the patch's paths. Each line of standard input is a question, such as
// "forward 8 schema.sql" or "back 1 README.txt".

import io
import unidiff { Destination, FolderCount, LineMap }

fn ask(lines: LineMap, question: [u8]) -> Destination? {
  (direction, rest) = question.cut(' ')
  (digits, path) = (try rest).cut(' ')
  number = try digits.to_int()
  if direction == "forward" { return lines.forward(try path, number) }
  if direction == "back" { return lines.back(try path, number) }
  none
}

fn describe(destination: Destination) -> Text {
  match destination {
    :place(path, number) => "line {number} of {path.utf8_lossy()}"
    :gone(file, number) => "gone as line {number} of files[{file}]"
    :unknown => "unknown"
  }
}

// The patch's name, and how many folders to drop.
fn read_arguments() -> (Path, FolderCount)? {
  match Env.args() {
    [name] => ("{name}", 0)
    [name, count] => ("{name}", try FolderCount.of(try count.to_int()))
    else => none
  }
}

fn main() -> u8 {
  (name, folders) = read_arguments() else {
    Log.line("usage: follow PATCH [FOLDERS] < QUESTIONS")
    return 2
  }

  text = io.read(name)
  patch = unidiff.parse(text)
  lines = patch.line_map(drop_folders: folders)
  questions = io.read_stdin()
  for question in questions.split('\n') {
    if question.is_empty() { continue }
    destination = ask(lines, question) else {
      Log.line("a question is forward or back, a number and a path")
      return 2
    }

    Console.print(describe(destination))
  }

  0
}
