#!/bin/sh
# Runs the built program, $PROGRAM, on the example. It starts in an empty folder.
set -eu

examples="$(dirname "$0")/../examples"

"$PROGRAM" "$examples/shaft.json" "$examples/tools.json" > report
# The circlip groove is 1.2 mm deep, and the threader's flank takes 2 µm from the column at each wall.
grep -E 'groove +40\.000 +41\.100 +1\.198 ' report

# The sequence isn't in the order of the tools' file, and has no use for the rougher.
sed -n 's/^ *\([0-9]\)  \(.*[a-z]\)  *[0-9.]*$/\1 \2/p' report > steps
printf '1 3 mm parting blade\n2 35° finisher\n3 60° threader\n4 2 mm groover\n' | diff - steps

# An input isn't overwritten through a link.
cp "$examples/tools.json" tools.json
ln -s tools.json link.svg
code=0
"$PROGRAM" "$examples/shaft.json" tools.json --svg link.svg || code=$?
test "$code" = 2
cmp "$examples/tools.json" tools.json

# Lost output is an error.
if [ -w /dev/full ]; then
  code=0
  "$PROGRAM" "$examples/shaft.json" "$examples/tools.json" > /dev/full || code=$?
  test "$code" = 3
fi

"$PROGRAM" --help | grep usage
