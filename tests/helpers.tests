import unidiff { Error, Patch }

// Parses a patch, and checks that it prints as it was written.
pub fn accepted(text: Str) -> Patch {
  patch = unidiff.parse(text)
  expect patch.print() == text.bytes
  patch
}

pub fn error_of(text: Str) -> Error? {
  _ = unidiff.parse(text) catch e { return e }
  none
}
