// Reads unified diffs into files, hunks and numbered lines.

pub module
