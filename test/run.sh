#!/bin/sh
# Runs the built program, $PROGRAM, on the example. It starts in an empty folder.
set -eu

examples="$(dirname "$0")/../examples"

"$PROGRAM" "$examples/shaft.json" "$examples/tools.json" > report
# The circlip groove is 1.2 mm deep, and the threader's flank takes 2 µm from the column at each wall.
grep -E 'groove +40\.000 +41\.100 +1\.198 ' report

"$PROGRAM" --help | grep usage
