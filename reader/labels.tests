test "any bytes can be quoted" (name: List<u8>) {
  escapes = name.map(byte => "\\{Int(byte).to_radix(8, 3)}").join("")
  expect parse_label("\"{escapes}\"")?.name == name
}

test "malformed quoting is refused" {
  text = each(`"`, `"a`, `"a\"`, `"a\`, `"\q"`, `"\400"`, `"\18"`, `"\1"`, `"a"b`)
  expect parse_label(text) is none
}

test "a label's name ends at a tab, a quote or a time" {
  (text, name, note) = each(
    ("a b", "a b", ""),
    ("a b c d", "a b c d", ""),
    ("a b \t", "a b ", ""),
    ("a b\t(revision 5)", "a b", "(revision 5)"),
    ("\"a b\"\tnow", "a b", "now"),
    ("a\"b", "a\"b", ""),
    ("a b   2027-01-07 09:30:00.123456789 +0100", "a b", "2027-01-07 09:30:00.123456789 +0100"),
    ("", "", ""),
  )

  label = try parse_label(text)
  expect label.name == name and label.note == note
}
