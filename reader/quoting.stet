// Names in double quotes, as diff and git write one that has unusual bytes.

// Reads a name that takes up the whole text, and may be quoted.
pub inline fn parse_name(text: [u8]) -> List<u8>? {
  if not text.starts_with("\"") { return copy text }
  (name, rest) = try cut_quoted(text)
  if rest.is_empty() { name } else { none }
}

// Returns the name at the start of the text, and what follows it. The name has to begin with a
// double quote, and has C's escapes. Returns none if it's malformed.
pub fn cut_quoted(text: [u8]) -> (List<u8>, [u8])? {
  var rest = try text.strip_prefix("\""), name = List<u8>()
  loop {
    match try rest.first() {
      '"' => return (name, rest[1..])
      '\\' => {
        (byte, after) = try cut_escape(rest[1..])
        name.push(byte)
        rest = after
      }
      else => {
        name.push(rest[0])
        rest = rest[1..]
      }
    }
  }
}

// Takes the text after a backslash. Returns the byte that the escape stands for, and what's left.
fn cut_escape(text: [u8]) -> (u8, [u8])? {
  if escaped_byte(try text.first()) is some(byte) { return (byte, text[1..]) }
  code = try (try text.slice(0, 3)).parse_digits(8)
  (try u8.of(code), text[3..])
}

table escaped_byte(letter: u8) -> u8? {
  'a'  => 7
  'b'  => 8
  't'  => 9
  'n'  => 10
  'v'  => 11
  'f'  => 12
  'r'  => 13
  '"'  => '"'
  '\\' => '\\'
  else => none
}
