# unidiff
A Stet package that reads unified diffs into files, hunks and numbered lines.
