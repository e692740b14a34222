import unidiff { Error }
import ./helpers { accepted, error_of }

const changing = "@@ -1 +1 @@\n-a\n+b\n"

test "quoted names are decoded" {
  file = accepted("--- \"caf\\303\\251\"\t1\n+++ \"a\\tb\"\t2\n{changing}").files[0]
  expect file.old_path == "café" and file.new_path == "a\tb"
}

test "a malformed name is reported" {
  expect error_of("--- x\n+++ \"x\n{changing}") == Error { line_number: 2, problem: :bad_file_name }
}
