import system { FakeLog, FakeStdin, FakeStdout }

const sample: [u8] = embed "sample.patch"

fn run(input: [u8]) -> (u8, Text) {
  var stdout = FakeStdout.new()
  code = with Stdin = FakeStdin.new(input), Console = edit stdout, Log = FakeLog.new() { main() }
  (code, stdout.out.utf8_lossy())
}

test "the sample's changes are listed" {
  expected = """
    created café.txt
      +1 espresso
      (no newline)
    renamed README -> README.txt
    modified schema.sql
      -8 -- orders need no index
      +8 create index on orders (placed);

    """
  expect run(sample) == (0, expected)
}

test "a broken patch lists nothing" { expect run(sample.replace("-7,3", "-7,2")) == (1, "") }
