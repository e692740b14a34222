test "a quoted name has C's escapes" {
  (name, rest) = try cut_quoted(`"\a\b\t\n\v\f\r\"\\ caf\303\251\3770" after`)
  expect name == concat([[7, 8, 9, 10, 11, 12, 13], "\"\\ café", [255], "0"])
  expect rest == " after"
}
