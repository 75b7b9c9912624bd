# What the Lathe Can Reach

`lathe` tells a machinist whether a part can be turned with the tools at hand. You give it the
part's profile and the outlines of your tools and their holders. It slides each tool in from the
side at every micron along the bar, and lists the grooves and corners that none can reach. It also
chooses a short sequence of tools, and draws the metal that would remain.

It can print one tool's path too. Read [the limits](#limits) before you run a path on a lathe.

## The two files

A job is two JSON files, one for the part and one for the tools. Every number is in whole microns,
up to 10 m. A point is `[z, r]`, where z runs along the bar from the face of the jaws, and r runs
outward from the axis. This is the example's part, in examples/shaft.json:

```json
{
  "stock": {"radius": 16000, "length": 62000},
  "chuck": {"jaw_radius": 24000, "jaw_length": 12000, "body_radius": 50000},
  "tolerance": 10,
  "allowance": {"radial": 300, "axial": 100},
  "profile": [
    [0, 16000], [8000, 16000], [8000, 14000],
    [16000, 14000], [16000, 9000], [20000, 9000], [20000, 14000],
    [24000, 14000], [34000, 9000],
    [40000, 9000], [40000, 7800], [41100, 7800], [41100, 9000],
    [46000, 9000], [46000, 5000], [48000, 5000], [49500, 6000],
    [59000, 6000], [60000, 5000]
  ]
}
```

- The `stock` is the bar that the part is cut from.
- The `chuck` has jaws that reach back from z = 0 by `jaw_length`, and a body that goes on behind
  them without end. The jaws can't be narrower than the stock.
- The `tolerance` is how much metal may be left on the part, measured along the radius. Metal that's
  no thicker isn't worth a tool or a mention. It's 1 unless you give it.
- The `allowance` is the metal that roughing leaves for finishing, which here is 0.3 mm on the
  radius and 0.1 mm on each face. It needs both numbers, and if you leave it out both are 0.
- The `profile` starts at z = 0 and never runs backward. Two points at one z make a shoulder, and
  any stock past the last point is faced off. It may touch the axis before its end, as a parting cut
  does, and what lies beyond is still part.

The example's five tools are in examples/tools.json. A file with just one of them looks like this:

```json
{"tools": [{
  "name": "2 mm groover",
  "use": "grooving",
  "cutter": [[0, 0], [2000, 0], [2000, 3500], [0, 3500]],
  "holder": [[0, 3500], [9000, 3500], [9000, 40000], [0, 40000]]
}]}
```

- A tool is drawn as it's mounted, pointing toward smaller r, with both outlines around one origin
  of your choice. Only the `cutter` removes metal. It comes in only along the radius, and isn't
  turned or flipped, so there's no boring or undercutting.
- Its `use` is `"roughing"`, `"finishing"` or `"grooving"`, and a tool without one is a finishing
  tool. The example counts its parting blade and its threader as grooving tools.
- An outline's sides may cross or touch at a point. If two share a stretch, it's refused with a
  message like `tools[1].holder: doubles back at [9000, 0]`.

## Running it

Build the program and run the example from the project's top folder:

    stet build -o tmp/lathe
    tmp/lathe examples/shaft.json examples/tools.json

It prints this report:

```text
Each tool by itself
  tool                removes mm²  leaves uncut mm²
  80° rougher          317.017397         40.546103
  35° finisher         346.631927         10.931573
  3 mm parting blade   354.819829          2.743671
  2 mm groover         350.243500          7.320000
  60° threader         339.828949         17.734551

Sequence
  step  tool                use        removes mm²
     1  80° rougher         roughing    317.017397
     2  35° finisher        finishing    29.614530
     3  3 mm parting blade  grooving     10.037009
     4  60° threader        grooving      0.107512
     5  2 mm groover        grooving      0.048100

Where each step cuts
  step  from z mm  to z mm  down to r mm  removes mm²
     1      8.100   62.000         0.000   317.017397
     2      8.000   60.100         0.000    29.614530
     3      8.000    8.483        14.000     0.024460
     3     16.000   20.000         9.000    10.011685
     4     40.362   41.099         8.048     0.107368
     5      8.000    8.197        14.000     0.011820
     5     46.000   46.483         5.000     0.036280

Out of every tool's reach, by more than 0.010 mm
     place   from z mm  to z mm  thickest mm  uncut mm²
  A  corner     16.000   16.174        0.197   0.011692
  B  corner     19.826   20.000        0.197   0.011692
  C  groove     40.000   41.100        1.198   0.715312

Areas of the half section, in mm²
  stock            992.000000
  removed          356.824548
  remaining        635.175452
    finished part  634.436500
    uncut            0.738952

What remains:  █ part  ▒ out of reach  · removed
  ██████████··································································
  ████████████████████·····██████·············································
  ████████████████████·····██████████·········································
  ███████████████████▒····▒███████████████··········▒·························
  █████████████████████████████████████████████████▒▒█████····················
  ████████████████████████████████████████████████████████····················
  ██████████████████████████████████████████████████████████████████████████··
  ██████████████████████████████████████████████████████████████████████████··
  ██████████████████████████████████████████████████████████████████████████··
                     A    B                        C
  chuck                                                              62.000 mm
```

The main answer is the table headed "Out of every tool's reach". Here the groove C, at z 40 mm, is
too narrow for every tool, and a little metal is left in the corners A and B of a wider groove. A
place is "by the chuck" if it starts at z = 0, a "groove" if the part rises on both sides of it, and
otherwise a "corner". If there's no such place, the report says that the whole part is reached. The
sketch at the end has the same letters, with the chuck to its left and the axis below.

Areas are of the half section, from the axis outward, so the stock's is its radius times its length.
The uncut total includes metal within the tolerance, so it can be more than the listed places'.

The exit code is 0 even if something is out of reach. It's 2 for bad input, and 3 if output is lost,
or 141 if that's because a pipe was closed.

## A picture

    tmp/lathe examples/shaft.json examples/tools.json --svg tmp/shaft.svg

This prints the same report, and saves a picture with an overview, a close-up of each listed place
and a panel for each tool. Each place shows red in the overview, its close-up and every panel, at
least a pixel wide and high, even where that's larger than scale. A panel's tool may cover it.
`--svg` never overwrites an input.

## How it measures

A tool's positions are whole microns, and it rests on the profile just as you gave it. Touching
isn't entering, so a form tool reaches the bottom of the groove that it was ground for. Only the
finished part and the chuck stop a tool, and for a roughing tool the allowance.

To measure metal, the bar is divided into *columns* that are 1 µm wide. The *rounded part* is the
part rounded outward to a whole micron in each column. A column counts as cut to the lowest that a
cutter gets in it, rounded down, but no lower than the rounded part. So cylinders and shoulders are
exact, and a taper is a staircase.

A roughing tool and its holder rest on the *roughed shape*. In each column of the stock, that's the
highest of the rounded part within `axial` columns, plus `radial`, but no more than the stock's
radius. It has nothing where no part is that near, and the chuck neither counts as part nor gets an
allowance. It's a staircase even with no allowance. Allowance that no tool removes is reported like
any uncut metal.

The example takes about 0.1 s, and a 10 m bar with its five tools takes about 9 s and 1.5 GB,
however large the allowance.

## The sequence

The sequence has three *stages*, which are roughing, finishing and grooving, in that order. Each
stage chooses among its own tools, for the metal that the earlier ones left. So the rougher stays
even if the finisher could do it all, and a groover is only chosen for what turning leaves. A stage
with nothing to do has no steps. The sequence isn't always the shortest possible.

If any tool has a `use`, whether it's chosen or not, the report gives each step's use and where it
cuts. A cut is a whole run of columns in each of which the step removes something, and "down to r"
is the lowest radius that it leaves there. A cut isn't listed if all its metal was already within
the tolerance of the part, so a step's rows may add up to less than its area.

The report can give two kinds of warning below the sequence, in this order:

    Warning: in step 2, the holder meets uncut stock while cutting from z 3.000 to 4.000 mm.
    Warning: step 2 cuts metal that has been parted off at z 9.000 mm.

A step gets a *holder warning* where its cut can't be made without the holder entering stock that's
still there when the step ends. The cut still counts. So the rest of that step, the later steps and
the totals all assume that the metal it names was removed somehow. Even with no warning, not every
order of cuts within a step is safe, and you still have to rough in layers.

A tool *parts the bar* at the first column that it would, by itself, cut to the axis with finished
part somewhere beyond. A step that removes any metal beyond where an earlier step's tool parts the
bar gets one *parting warning*, with the lowest such z. That cut still counts too.

A step's options are the chosen tools of its stage that would get no holder warning there, or all of
them if each would get one. Among those, a tool that doesn't part the bar goes before one that does,
and then the one that removes most goes first. Stages never mix, even to avoid a warning.

If a stage has a holder warning, its tools are chosen and ordered a second time. The tools that
would get one as the stage's first step are then the first to be dropped. That choice is used only
if fewer of its steps have a holder warning.

Holder warnings make a run slower, since each step then tries other tools. If every step has one, 24
steps on a 1 m bar take about 30 s. A stage that's chosen a second time can take twice as long.

## A tool's path

`--path` prints one tool's deepest safe positions as CSV, in place of the report. A row's r holds
until the next row. The path includes any cut that the report warns of.

### Limits

**Read these before you run the rows of `--path`.**
- Rows are steps in order of rising z, with no clearance. A tool has to be out at a row's r before
  it reaches that row's z, and a straight move from one row to the next can cut into the part. For a
  margin, draw the chuck and the holders larger.
- Only stock that outlasts a step is checked, so a holder that reaches its cutter's tip may get no
  warning.
- Only two choices of a stage's tools are tried, so another may have fewer warnings.
- Within a step, making the parting cut last is up to you.
- Parting takes a whole column at radius 0. So a V that touches the axis at one point, or a neck
  that's too thin to hold, gets no parting warning.

### Printing a path

    tmp/lathe examples/shaft.json examples/tools.json --path "2 mm groover"
    tmp/lathe examples/shaft.json examples/tools.json --path "35° finisher" --every 100

A path has a row for each micron that the tool moves in or out. With `--every N`, where N is from 1
to 10,000,000 microns, it has rows only at *stations*: the path's first position, its last, and
each multiple of N between them. The first and last always have a row, and any other only if its r
differs from the row before. N doesn't round r. `--every 100` takes the example's finisher from
12,332 rows to 200.

A row's r still holds until the next row, so each station has the deepest r that's safe all the way
to the next station. The tool goes in at the station after a drop, and comes out at the one before a
rise. So a coarser path may leave more metal than the report says, and may skip a groove altogether.
The report's warnings are for the full path too.

### Path warnings

The report's holder warnings only ask whether a cut can be made. A row can go deeper than its cut
needs, so `--path` checks its own rows. It takes the metal that's left once the sequence's earlier
steps, and then this tool, have each run their rows at the same `--every`. A tool with no step
starts from fresh stock. Only columns where that metal is above the rounded part count.

At each micron along the path, the *depth* is how many whole microns the tool must come out for its
holder to clear that metal. Each unbroken run of positions with depths above the tolerance gets a
line on standard error, with its first z, its last z and its greatest depth:

    lathe: warning: from z 10000 to 11999, the holder is up to 7000 microns into uncut stock

The rows and the exit code are the same either way. The check can take about as long as the report.

## What's proved

These hold for every part and every set of tools, once they've been read, if the run doesn't crash.
They're about the figures that are worked out. Printing and drawing them is only tested.

**Where a tool goes.** This covers coming in along the radius, at each whole micron along the bar.
It doesn't cover moving along the bar: see "Limits".
- No point on the outline of a cutter or a holder is inside the profile that you gave or the chuck,
  at the deepest position or on the way in.
- Nor is any point of a roughing tool inside the roughed shape, so the whole allowance is there when
  roughing ends.
- A tool goes as deep as it can. One micron deeper would break one of those two rules, unless the
  whole cutter has already passed the axis.
- With `--every`, a tool is never deeper than on its full path. Its r changes only at stations, and
  is the deepest that's safe until the next one. An N of 1 gives the full path.

**What's cut.** Metal is measured in 1 µm columns, as above. These rules are for each tool's full
path, without `--every`, and they count a cut even if it has a warning.
- A tool leaves the part and whatever its cutter misses, and nothing else.
- The areas removed and the area remaining add up exactly to the stock's.
- Each step removes metal that no earlier one did, and is credited with just that metal.
- The sequence cuts everywhere to within the tolerance of what any tool could. Wherever some tool
  could come within the tolerance of the part, the sequence does.
- The stages never mix. By the end of each, the rule above holds for that stage's tools, and it
  wouldn't with any of the stage's steps left out.
- A step's cuts are listed in order, with their true area and lowest radius. One is left out just
  when all its metal was already within the tolerance of the part.
- All metal that's left beyond the tolerance is in a listed place, and no tool could have finished
  it. Places are listed once each, in order, with their true thickness and area.

**Warnings.** The report's are about whether a cut can be made, and not about the rows of `--path`.
- A step has a holder warning just when there's no way to make its cut, to within the tolerance,
  with its holder clear of the uncut stock that's still there when the step ends.
- If the chosen tools have an order that keeps the stages and has no holder warning, the sequence
  has none.
- A step has a parting warning just when it removes metal beyond where an earlier step's tool parts
  the bar, and the warning gives the lowest such z.
- `--path` warns of just those positions whose depth is above the tolerance, for the metal described
  under "Path warnings". Its runs are whole and in order, each with its greatest depth.

**What's accepted.**
- A part whose numbers are in range is accepted just when its profile starts at z = 0, has some
  length, never runs backward and stays inside the stock, and the jaws are as wide as the stock or
  wider.
- An outline whose corners aren't all in a line is accepted just when no two of its sides share more
  than a point.

## What's only tested

- Reading the files, and passing what they say to the survey. That includes refusing an outline
  that's all in a line, and the message for one that doubles back.
- The report, the sketch, the SVG and the CSV. Tests read each back on random input: every name and
  figure in the report, the sketch's heights and shading, the SVG's color at each spot and where it
  draws each tool, and every position in the CSV. The colors of up to 24 steps are tested to look
  different, and each listed place to show a whole red pixel in each view. No test opens the SVG in
  a viewer.
- Reading `--every`, and that the CSV's rows are in order and at stations.
- Which of two tools is kept, and when a stage's second choice is used. A stage is tested to have no
  holder warning if the tools that would get none as its first step can do all its work.
- That a tool that parts the bar goes after those that don't, and that otherwise each step takes the
  one that removes most of those it may take.
- That a tool with no `use` is a finishing tool, and that finishing comes before grooving.
- Whether a leftover is called a groove, a corner or by the chuck.
- The range of z that the report's holder warning names, against a slow model, and the wording and
  order of all warnings.
- That `--svg` doesn't overwrite an input. The runtime also refuses a write to any other file.
- That the program doesn't crash. Overflow and indexes are checked as it runs.

## Finding your way in the code

Each module in src/ begins by saying what it's for. Start at survey.stet, which has all that's
worked out for a job, and most of the claims about it.

| To change | Look in |
|-|-|
| The command and its files | main.stet and input.stet |
| Where a tool can go | tools.stet and slide.stet, with their rules in safety.stet |
| The sequence | planner.stet, selection.stet and ordering.stet, with their rules in plan.stet |
| The report's warnings | step_warnings.stet, holders.stet and parting.stet |
| `--path` | stations.stet, path_warnings.stet and path_csv.stet |
| The report and the picture | report.stet, sketch.stet, drawing.stet and canvas.stet |

A module's tests are beside it, and its longer proofs are in src/proofs/. The tests in src/cases/
run the whole command, with a file for each feature. The slow models that tests share are in
src/models/, and the scripts in test/ run the built program. To check everything, run
`stet prove --thorough` and then `stet test --thorough --scripts`.
