test "a folder is everything through the first run of slashes" {
  path: Text = each("new/f", "./f", "/f", "new//f", "//f", "../f")
  expect without_folders(path, 1) == "f"
  expect without_folders(path, 0) == path
}

test "the rest of the path is left as it is" {
  expect without_folders("old/src//./f", 1) == "src//./f"
  expect without_folders("/srv/old/d/f", 3) == "d/f"
}

test "a path with too few folders loses all that it has" {
  count: FolderCount = each(2, 3, Int.max_value())
  expect without_folders("old/src/f", count) == "f"
  expect without_folders("f", count) == "f"
  expect without_folders("old/", count) == ""
  expect without_folders("", count) == ""
}
