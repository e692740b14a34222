# Notes

## Rules that must always hold
1. Printing a patch that was accepted gives back its text, byte for byte.
2. An accepted hunk has exactly the old and new lines that its header declares.
3. Every line has its true number in the old file, the new file or both.
4. Only the counts end a hunk, so content is never mistaken for a file header.
5. A file's hunks never overlap, so no line is reported twice.
6. A change is never passed off as commentary. A broken hunk is reported, with its line.
7. No input crashes or hangs the reader.
