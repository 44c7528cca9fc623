#!/bin/sh
# test/many_marks.py with 200,000 short paths, which takes some minutes. PROGRAM names the build.
FILES=200000 PATH_BYTES=150 exec "$(dirname "$0")/../test/many_marks.py"
