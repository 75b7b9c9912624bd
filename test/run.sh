#!/bin/sh
# Runs the built program, $PROGRAM, on the example. It starts in an empty folder.
set -eu

examples="$(dirname "$0")/../examples"

"$PROGRAM" "$examples/shaft.json" "$examples/tools.json" > report

# README.md shows the example's part and its report, just as they are.
shown() { sed -n "/^\`\`\`$1\$/,/^\`\`\`\$/p" "$examples/../README.md" | sed '1d; /^```$/,$d'; }
shown json | diff - "$examples/shaft.json"
shown text | diff - report

# The circlip groove is 1.2 mm deep, and the threader's flank takes 2 µm from the column at each wall.
grep -E 'groove +40\.000 +41\.100 +1\.198 ' report

steps() { sed -n 's/^ *\([0-9]\)  \(.*[a-z]\)  *[0-9.]*$/\1 \2/p' | tr -s ' '; }

# The shaft is roughed, finished and then grooved, and the rougher stays 0.1 mm from the shoulder.
steps < report > steps
diff - steps <<'END'
1 80° rougher roughing
2 35° finisher finishing
3 3 mm parting blade grooving
4 60° threader grooving
5 2 mm groover grooving
END
grep -E '^ +1 +8\.100 +62\.000 +0\.000 ' report

# By shape alone, the sequence isn't in the order of the tools' file, and leaves the rougher out.
grep -v '"use"' "$examples/tools.json" > shapes.json
"$PROGRAM" "$examples/shaft.json" shapes.json | steps > steps
printf '1 3 mm parting blade\n2 35° finisher\n3 60° threader\n4 2 mm groover\n' | diff - steps

# An input isn't overwritten through a link.
cp "$examples/tools.json" tools.json
ln -s tools.json link.svg
code=0
"$PROGRAM" "$examples/shaft.json" tools.json --svg link.svg || code=$?
test "$code" = 2
cmp "$examples/tools.json" tools.json

# Lost output is an error.
if [ -w /dev/full ]; then
  code=0
  "$PROGRAM" "$examples/shaft.json" "$examples/tools.json" > /dev/full || code=$?
  test "$code" = 3
fi

"$PROGRAM" --help | grep usage
"$PROGRAM" --help | grep -e '--every N'
