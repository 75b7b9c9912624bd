# Reviews

## 2027-01-08, at 7e065dd

One bug, and two gaps for the owner to decide. I saw no tool enter the part or the chuck at any
whole-micron position, and no wrong area, crash or lost file.

### What I tried
- About 28,000 small random jobs against a separate model in exact fractions: each tool's path at a
  random `--every`, each tool's and step's area, what remains, and which steps get a warning. All
  agree, and every SVG parses. The 24 given cases match too.
- About 200 jobs with numbers at the ends of their ranges. None crashed.
- A ball end, a 1 m thread, a profile of 30,000 points, round inserts of 360 corners, a rack of 200
  tools and a 10 m bar. None took more than 6 s.
- Bad, missing and repeated values of `--every`. Files cut short, doubled, swapped or piped in, and
  with a byte order mark, a repeated field or a fraction. Names with markup, a leading dash or
  non-Latin text. `--svg` onto an input by a hard link and by standard input, and onto a folder.
- I didn't look at the SVG in a viewer.

### Bug 1: `--path` drives a holder 7 mm into uncut stock, and the report has no warning
A short pin, and a blade whose holder overhangs toward the chuck. part.json, then tools.json:

```json
{"stock": {"radius": 10000, "length": 20000},
 "chuck": {"jaw_radius": 22000, "jaw_length": 15000, "body_radius": 60000},
 "profile": [[0, 3000], [10000, 3000]]}
```
```json
{"tools": [{"name": "blade", "cutter": [[0, 0], [2000, 0], [2000, 12000], [0, 12000]],
            "holder": [[-6000, 12000], [2000, 12000], [2000, 40000], [-6000, 40000]]}]}
```

**What it did.** `lathe part.json tools.json` gives one step with no warning, and says that the
stock stays whole, at r 10 mm, from z 0 to 6 mm. `--path blade` prints the row `10000,-9000`, with
or without `--every 1000`. There the holder spans z 4 to 12 mm and is down at r 3 mm, so it's 7 mm
deep in 2 mm of that stock. It's the full path of the only step, and no order of cuts avoids it.

**The right answer.** A warning for step 1, or a path that keeps the holder out: an r of 0 there
makes the same cut with the holder 2 mm clear. README.md says "Where a holder would meet uncut
stock, the report warns", and that the warnings are "for the full path". The owner copies these rows
into the lathe's control (TICKET.md), so a clean report is followed by a crash.

The proved claim and the first of NOTES.md's other rules say less, and both hold here: a step is
warned of only if its cut can't be made some other way. About 1 in 20 of the random jobs had such a
step, though their tools are odd ones. The example has none, in full or at `--every 100`.

### For the owner to decide
1. **Should `--every` warn when the metal that it leaves is in a later holder's way?** README.md
   says that the warnings are for the full path, so this is a known gap, but it can crash a holder.

   ```json
   {"stock": {"radius": 10000, "length": 20000},
    "chuck": {"jaw_radius": 22000, "jaw_length": 15000, "body_radius": 60000},
    "profile": [[0, 10000], [6050, 10000], [6050, 5000], [10000, 5000], [10000, 3000],
                [13000, 3000], [13000, 5000], [20000, 5000]]}
   ```
   ```json
   {"tools": [
     {"name": "turner", "cutter": [[0, 0], [4000, 0], [4000, 14000], [0, 14000]],
      "holder": [[0, 14000], [9000, 14000], [9000, 40000], [0, 40000]]},
     {"name": "groover", "use": "grooving", "cutter": [[0, 0], [2000, 0], [2000, 3500], [0, 3500]],
      "holder": [[-3500, 3500], [2000, 3500], [2000, 40000], [-3500, 40000]]}]}
   ```

   The report has no warning and reaches the whole part, and the full paths are clear. At
   `--every 1000` both tools leave the stock whole from z 6.05 to 7 mm. The groover's row
   `10000,3000` then puts its holder 3.5 mm deep in 0.5 mm of it.
2. **Does your control read the rows as steps, in order of rising z?** They're only safe that way,
   as the ticket asks. The example's 2 mm groover has the rows `8000,14000`, `16000,10500` and
   `18001,14000`. A straight move between the first two cuts nearly 3.5 mm into the finished
   diameter. So does feeding toward the chuck with each r held until the row above. Even as steps,
   a tool that reaches z = 18001 before it comes out is 1 µm into the groove's far wall. Should the
   CSV give both corners of each step, so that straight moves are safe in either direction?

NOTES.md's open question, on which r a station gets, still stands. I agree with what was built.
