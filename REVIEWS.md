# Reviews

## 2027-01-08, at 7e065dd

One bug, and two gaps for the owner to decide. I saw no tool enter the part or the chuck at any
whole-micron position, and no wrong area, crash or lost file.

### What I tried
- About 28,000 small random jobs against a separate model in exact fractions: each tool's path at a
  random `--every`, each tool's and step's area, what remains, and which steps get a warning. All
  agree, and every SVG parses. The 24 given cases match too.
- About 200 jobs with numbers at the ends of their ranges. None crashed.
- A ball end, a 1 m thread, a profile of 30,000 points, round inserts of 360 corners, a rack of 200
  tools and a 10 m bar. None took more than 6 s.
- Bad, missing and repeated values of `--every`. Files cut short, doubled, swapped or piped in, and
  with a byte order mark, a repeated field or a fraction. Names with markup, a leading dash or
  non-Latin text. `--svg` onto an input by a hard link and by standard input, and onto a folder.
- I didn't look at the SVG in a viewer.

### Bug 1: `--path` drives a holder 7 mm into uncut stock, and the report has no warning
A short pin, and a blade whose holder overhangs toward the chuck. part.json, then tools.json:

```json
{"stock": {"radius": 10000, "length": 20000},
 "chuck": {"jaw_radius": 22000, "jaw_length": 15000, "body_radius": 60000},
 "profile": [[0, 3000], [10000, 3000]]}
```
```json
{"tools": [{"name": "blade", "cutter": [[0, 0], [2000, 0], [2000, 12000], [0, 12000]],
            "holder": [[-6000, 12000], [2000, 12000], [2000, 40000], [-6000, 40000]]}]}
```

**What it did.** `lathe part.json tools.json` gives one step with no warning, and says that the
stock stays whole, at r 10 mm, from z 0 to 6 mm. `--path blade` prints the row `10000,-9000`, with
or without `--every 1000`. There the holder spans z 4 to 12 mm and is down at r 3 mm, so it's 7 mm
deep in 2 mm of that stock. It's the full path of the only step, and no order of cuts avoids it.

**The right answer.** A warning for step 1, or a path that keeps the holder out: an r of 0 there
makes the same cut with the holder 2 mm clear. README.md says "Where a holder would meet uncut
stock, the report warns", and that the warnings are "for the full path". The owner copies these rows
into the lathe's control (TICKET.md), so a clean report is followed by a crash.

The proved claim and the first of NOTES.md's other rules say less, and both hold here: a step is
warned of only if its cut can't be made some other way. About 1 in 20 of the random jobs had such a
step, though their tools are odd ones. The example has none, in full or at `--every 100`.

### For the owner to decide
1. **Should `--every` warn when the metal that it leaves is in a later holder's way?** README.md
   says that the warnings are for the full path, so this is a known gap, but it can crash a holder.

   ```json
   {"stock": {"radius": 10000, "length": 20000},
    "chuck": {"jaw_radius": 22000, "jaw_length": 15000, "body_radius": 60000},
    "profile": [[0, 10000], [6050, 10000], [6050, 5000], [10000, 5000], [10000, 3000],
                [13000, 3000], [13000, 5000], [20000, 5000]]}
   ```
   ```json
   {"tools": [
     {"name": "turner", "cutter": [[0, 0], [4000, 0], [4000, 14000], [0, 14000]],
      "holder": [[0, 14000], [9000, 14000], [9000, 40000], [0, 40000]]},
     {"name": "groover", "use": "grooving", "cutter": [[0, 0], [2000, 0], [2000, 3500], [0, 3500]],
      "holder": [[-3500, 3500], [2000, 3500], [2000, 40000], [-3500, 40000]]}]}
   ```

   The report has no warning and reaches the whole part, and the full paths are clear. At
   `--every 1000` both tools leave the stock whole from z 6.05 to 7 mm. The groover's row
   `10000,3000` then puts its holder 3.5 mm deep in 0.5 mm of it.
2. **Does your control read the rows as steps, in order of rising z?** They're only safe that way,
   as the ticket asks. The example's 2 mm groover has the rows `8000,14000`, `16000,10500` and
   `18001,14000`. A straight move between the first two cuts nearly 3.5 mm into the finished
   diameter. So does feeding toward the chuck with each r held until the row above. Even as steps,
   a tool that reaches z = 18001 before it comes out is 1 µm into the groove's far wall. Should the
   CSV give both corners of each step, so that straight moves are safe in either direction?

NOTES.md's open question, on which r a station gets, still stands. I agree with what was built.

## 2027-01-08, at d2b7738

A second look at the same code, where the review above didn't go. One small bug, in the SVG, and
four more gaps for the owner. I saw no wrong figure, crash or lost file. Bug 1 is still open.

### What I tried
- 5,000 small random jobs against a separate model, which starts from the rows of `--path`: which
  tools are kept, their order, each warning's range, the cuts, and the leftovers with their kinds.
  All agree. Moving a tool's origin by up to 10 m, reversing its corners, repeating the profile's
  points or listing every tool twice changed no answer.
- The SVG's shapes, drawn by a script of my own, since there's no viewer here. The example's look
  right. Nobody has yet seen how the text is laid out.
- `--svg` through symbolic links (dangling, looping, to an input, and by `..`), to a named pipe and
  to a full disk, and a write that fails midway, which keeps the old file. Odd file names.
- Points and uses of the wrong shape, exponents, a number past 64 bits, deep nesting, Latin-1,
  UTF-16, CRLF, and names with invisible characters. Each is read rightly or refused.
- 3,000 tools on the example (8 s, 3.4 GB), 60 tools on a 3 m bar (12 s), a 3 m thread (2 s), and
  12 inserts of 360 corners on a 1 m bar (25 s).

### Bug 2: the SVG paints uncut metal as finished part, even in that metal's own close-up
A flanged shaft is roughed, and 0.1 mm is left on the flange's face. part.json, then tools.json:

```json
{"stock": {"radius": 50000, "length": 400000},
 "chuck": {"jaw_radius": 62000, "jaw_length": 15000, "body_radius": 90000},
 "allowance": {"radial": 0, "axial": 100},
 "profile": [[0, 50000], [20000, 50000], [20000, 10000], [400000, 10000]]}
```
```json
{"tools": [{"name": "rougher", "use": "roughing",
            "cutter": [[0, 0], [4000, 0], [4000, 45000], [0, 45000]],
            "holder": [[0, 45000], [20000, 45000], [20000, 90000], [0, 90000]]}]}
```

**What it did.** `lathe part.json tools.json --svg out.svg` rightly reports corner A, from z 20 to
20.1 mm, 40 mm thick and 4 mm² in area. But in the overview, the close-up and the tool's panel, the
red outline is exactly the gray one that's painted over it. So no uncut metal shows at any zoom. The
ring, and the close-up "A: at z 20.000, 40.000 mm thick", show a clean, finished shoulder. With a
bar of 40 mm and the shoulder at 10 mm, the overview has the red, and the close-up still has none.

**The right answer.** A red strip on that face, at least in the close-up, where it's 0.3 by 112
pixels to scale. SPEC.md says that the command "draws the metal that would remain", NOTES.md that
close-ups are to scale, and README.md that allowance that no tool removes is reported like any uncut
metal. The terminal's sketch does show it.

Narrow grooves can vanish too. One that's 0.8 mm wide and out of reach, at z 500 mm on a 1 m bar,
has no red in the overview, though its close-up is right.

### For the owner to decide
Each of these follows the rules in NOTES.md.

3. **Should a parting cut come last, or get a warning?** In the example's profile, put
   `[4000, 16000], [4000, 0], [7000, 0], [7000, 16000]` after the first point. Step 3 parts the bar
   at z 4 to 7 mm. Steps 4 and 5 then cut at z 40, 8 and 46 mm, on a piece that has dropped off, with
   no warning. You allowed such profiles before there were stages that are meant to be run in order.
4. **Should a tool that gets no warning be kept over one that does?** Take bug 1's part, with the
   profile `[[0, 3000], [20000, 3000]]`, and these two tools, which remove just the same metal:

   ```json
   {"tools": [
     {"name": "stubby", "cutter": [[0, 0], [2000, 0], [2000, 3000], [0, 3000]],
      "holder": [[-3000, 3000], [2000, 3000], [2000, 40000], [-3000, 40000]]},
     {"name": "long", "cutter": [[0, 0], [2000, 0], [2000, 8000], [0, 8000]],
      "holder": [[-3000, 8000], [2000, 8000], [2000, 40000], [-3000, 40000]]}]}
   ```

   The sequence is `stubby`, with a warning, and its holder goes 4 mm into the stock. List `long`
   first, and it does the job with no warning. The report gives no hint that the rack has a safe tool.
5. **Should there be a clearance from the chuck, and for holders?** "Touching isn't entering", so the
   rows that you copy into the control have none. The example's 2 mm groover starts at `-2000,24000`,
   with its edge on the spinning jaws, and goes in along their face at `0,16000`. Neither row cuts any
   stock. At `16000,10500` its holder rests on the finished diameter. Any error in setup is contact.
6. **Should a holder that reaches the cutter's tip be refused, or get a warning?** Take bug 1's part,
   with the profile `[[0, 10000], [5000, 10000], [5000, 7000], [9000, 7000], [9000, 10000],
   [20000, 10000]]`, the cutter `[[0, 0], [2000, 0], [2000, 4000], [0, 4000]]` and the holder
   `[[0, 0], [2000, 0], [2000, 40000], [0, 40000]]`. The holder meets solid stock as soon as the
   cutter does, however thin the layers. The report reaches the whole part with no warning, since
   only stock that outlasts the step counts. It's an odd tool, so this matters least.
