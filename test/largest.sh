#!/bin/sh
# Runs the built program, $PROGRAM, at the limits: a bar 10 m long and 10 m in radius with 1,000
# grooves, a bar of one micron under a tool that's 20 m across, and a 10 m cone under a 10 m edge.
set -eu

awk 'BEGIN {
  printf "{\"stock\": {\"radius\": 10000000, \"length\": 10000000},\n"
  printf "\"chuck\": {\"jaw_radius\": 10000000, \"jaw_length\": 10000000, \"body_radius\": 10000000},\n"
  printf "\"profile\": [[0, 9000000],\n"
  for (z = 4000; z < 10000000; z += 10000) {
    printf "[%d, 9000000], [%d, 8998000], [%d, 8998000], [%d, 9000000],\n", z, z, z + 1000, z + 1000
  }
  printf "[10000000, 9000000]]}\n"
}' > long.json

cat > blade.json <<'END'
{"tools": [{"name": "blade", "cutter": [[0, 0], [2000, 0], [2000, 10000000], [0, 10000000]],
            "holder": [[0, 9000000], [10000000, 9000000], [10000000, 10000000]]}]}
END

# The blade turns the bar down by 1 m, and misses every groove, each of 2 square millimeters.
"$PROGRAM" long.json blade.json --svg long.svg > report
test "$(grep -c ' groove ' report)" = 1000
grep -E '^  removed +10000000\.000000$' report
grep -E '^  remaining +90000000\.000000$' report
grep -E '^    uncut +2000\.000000$' report
test "$(grep -c '<circle' long.svg)" = 1000

# A rougher leaves 1 µm over the whole bar, since the largest axial allowance fills every groove.
# The finisher takes that, and the groover makes 1,000 cuts.
sed 's/^"profile"/"tolerance": 0, "allowance": {"radial": 1, "axial": 10000000}, &/' long.json > spare.json
cat > staged.json <<'END'
{"tools": [
  {"name": "groover", "use": "grooving", "cutter": [[0, 0], [1000, 0], [1000, 10000000], [0, 10000000]],
   "holder": [[0, 9000000], [1000, 9000000], [1000, 10000000]]},
  {"name": "finisher", "cutter": [[0, 0], [2000, 0], [2000, 10000000], [0, 10000000]],
   "holder": [[0, 9000000], [2000, 9000000], [2000, 10000000]]},
  {"name": "rougher", "use": "roughing", "cutter": [[0, 0], [2000, 0], [2000, 10000000], [0, 10000000]],
   "holder": [[0, 9000000], [10000000, 9000000], [10000000, 10000000]]}]}
END

"$PROGRAM" spare.json staged.json > report
grep -E '^ +1 +0\.000 +10000\.000 +9000\.001 +9999990\.000000$' report
grep -E '^ +2 +0\.000 +10000\.000 +9000\.000 +10\.000000$' report
test "$(grep -cE '^ +3 .* 8998\.000 +2\.000000$' report)" = 1000

# On a 10 m pin with a parting cut, the stubby blade gives way to the long one, which parts the bar
# before the groover's step. The groover's holder overhangs the stock that's left by the jaws.
cat > pin.json <<'END'
{"stock": {"radius": 10000, "length": 10000000},
 "chuck": {"jaw_radius": 22000, "jaw_length": 15000, "body_radius": 60000},
 "profile": [[0, 3000], [4000, 3000], [4000, 2000], [5000, 2000], [5000, 3000],
             [9000000, 3000], [9000000, 0], [9006000, 0], [9006000, 3000],
             [9500000, 3000], [9500000, 2000], [9501000, 2000], [9501000, 3000], [10000000, 3000]]}
END

cat > rivals.json <<'END'
{"tools": [
  {"name": "stubby", "cutter": [[0, 0], [2000, 0], [2000, 3000], [0, 3000]],
   "holder": [[-3000, 3000], [2000, 3000], [2000, 40000], [-3000, 40000]]},
  {"name": "long", "cutter": [[0, 0], [2000, 0], [2000, 8000], [0, 8000]],
   "holder": [[-3000, 8000], [2000, 8000], [2000, 40000], [-3000, 40000]]},
  {"name": "groover", "use": "grooving", "cutter": [[0, 0], [1000, 0], [1000, 2000], [0, 2000]],
   "holder": [[-4000, 2000], [1000, 2000], [1000, 40000], [-4000, 40000]]}]}
END

"$PROGRAM" pin.json rivals.json > report
grep -E '^ +1 +long +finishing ' report
grep -Fx '  Warning: step 2 cuts metal that has been parted off at z 9000.000 mm.' report
"$PROGRAM" pin.json rivals.json --path groover --every 500 > path 2> error
echo 'lathe: warning: from z 4000 to 6999, the holder is up to 5000 microns into uncut stock' | diff - error

cat > speck.json <<'END'
{"stock": {"radius": 2, "length": 1}, "chuck": {"jaw_radius": 2, "jaw_length": 0, "body_radius": 2},
 "tolerance": 0, "profile": [[0, 1], [1, 1]]}
END

cat > wedge.json <<'END'
{"tools": [{"name": "wedge", "cutter": [[0, -10000000], [10000000, 10000000], [-10000000, 10000000]],
            "holder": [[-10000000, 10000000], [10000000, 9999999], [10000000, 10000000]]}]}
END

"$PROGRAM" speck.json wedge.json --svg speck.svg | grep -E '^  removed +0\.000001$'

"$PROGRAM" long.json blade.json --path blade > path
printf 'z,r\n-2000,10000000\n0,9000000\n9999999,9000000\n' | diff - path

cat > cone.json <<'END'
{"stock": {"radius": 10000000, "length": 10000000}, "tolerance": 0,
 "chuck": {"jaw_radius": 10000000, "jaw_length": 0, "body_radius": 10000000},
 "profile": [[0, 10000000], [10000000, 1]]}
END

cat > form.json <<'END'
{"tools": [{"name": "form", "cutter": [[0, 10000000], [9999999, 2], [9999999, 10000000]],
            "holder": [[0, 10000000], [1, 9999999], [1, 10000000]]}]}
END

"$PROGRAM" cone.json form.json | grep 'The whole part is reached, to within 0.000 mm'

# The blade follows the cone with a row for each centimeter.
"$PROGRAM" cone.json blade.json --path blade --every 10000 > path
test "$(grep -c '^-*[0-9]' path)" = 1001
grep -x '9990000,10001' path

# The longest path has 30 million positions. The wedge's tip is on the chuck, and then on the part.
"$PROGRAM" long.json wedge.json --path wedge --every 10000000 > path
printf 'z,r\n-10000000,20000000\n10000000,19000000\n19999999,-999998\n' | diff - path

# An outline of 200,000 corners, whose sides all span the same 20 m, is checked for doubling back.
zigzag() {
  awk -v last="$1" 'BEGIN {
    printf "{\"tools\": [{\"name\": \"plain\", \"cutter\": [[0, 0], [1, 0], [1, 1]], \"holder\": [[0, 1], [1, 1], [1, 2]]},\n"
    printf "{\"name\": \"zigzag\", \"cutter\": [[0, 0], [1, 0], [1, 1]], \"holder\": [\n"
    for (r = 0; r < 200000; r++) printf "[%d, %d],\n", (r % 2 ? 10000000 : -10000000), r
    printf "%s]}]}\n", last
  }' > zigzag.json
  "$PROGRAM" speck.json zigzag.json --path plain
}

zigzag '[10000000, 200000]' > path
printf 'z,r\n-1,2\n0,1\n' | diff - path
code=0
zigzag '[10000000, 1]' 2> error || code=$?
test "$code" = 2
grep -F 'tools[1].holder: doubles back at [-10000000, 0]' error
