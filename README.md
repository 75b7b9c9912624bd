# What the Lathe Can Reach

`lathe` compares a turned part's profile with your tools. It slides each tool in from the side at
every micron along the bar, and reports what each can remove, a short sequence of tools that roughs,
finishes and then grooves, and the grooves and corners that none can reach. It also draws the metal
that would remain.

    stet build -o tmp/lathe
    tmp/lathe examples/shaft.json examples/tools.json
    tmp/lathe examples/shaft.json examples/tools.json --svg tmp/shaft.svg
    tmp/lathe examples/shaft.json examples/tools.json --path "2 mm groover"
    tmp/lathe examples/shaft.json examples/tools.json --path "35° finisher" --every 100

The report ends with a sketch. `--svg` also saves a picture with close-ups and a panel for each
tool. `--path` prints one tool's deepest safe positions as CSV, where a row's r holds until the next
row. The exit code is 0 even if something is out of reach, 2 for bad input, and 3 if output is lost,
or 141 if that's because a pipe was closed.

Each listed place shows red in the SVG's overview, its close-up and every tool's panel, at least a
pixel wide and high, even where that's larger than scale. A panel's tool may cover it.

    What remains:  █ part  ▒ out of reach  · removed
      ██████████··································································
      ████████████████████·····██████·············································
      ████████████████████·····██████████·········································
      ███████████████████▒····▒███████████████··········▒·························
      █████████████████████████████████████████████████▒▒█████····················
      ████████████████████████████████████████████████████████····················
      ██████████████████████████████████████████████████████████████████████████··
      ██████████████████████████████████████████████████████████████████████████··
      ██████████████████████████████████████████████████████████████████████████··
                         A    B                        C
      chuck                                                              62.000 mm

Only the finished part and the chuck stop a tool, and for a roughing tool the allowance. Where a
holder would meet uncut stock, the report warns, and still counts the cut. So after a warning, the
rest of that step, the later steps and the totals all assume that the metal it names was removed
somehow. No warning doesn't mean that any order of cuts within a step is safe: you still have to
rough in layers.

## Limits

Read these before you run the rows of `--path`.
- Rows are steps in order of rising z, with no clearance. A tool has to be out at a row's r before
  it reaches that row's z, and a straight move from one row to the next can cut into the part. For a
  margin, draw the chuck and the holders larger.
- Only stock that outlasts a step is checked, so a holder that reaches its cutter's tip may get no
  warning.
- Only two choices of a stage's tools are tried, so another may have fewer warnings.
- Within a step, making the parting cut last is up to you.
- Parting takes a whole column at radius 0. So a V that touches the axis at one point, or a neck
  that's too thin to hold, gets no parting warning.

## A shorter path

`--path` has a row for each micron that the tool moves in or out. With `--every N`, where N is from
1 to 10,000,000 microns, it has rows only at *stations*: the path's first position, its last, and
each multiple of N between them. The first and last always have a row, and any other only if its r
differs from the row before. N doesn't round r. `--every 100` takes the example's finisher from
12,332 rows to 200.

A row's r still holds until the next row, so each station has the deepest r that's safe all the way
to the next station. The tool goes in at the station after a drop, and comes out at the one before a
rise. So a coarser path may leave more metal than the report says, and may skip a groove altogether.
The report's warnings are for the full path too.

## Warnings on a path

The report only asks whether a cut can be made. A row can go deeper than its cut needs, so `--path`
checks its own rows. It takes the metal that's left once the sequence's earlier steps, and then this
tool, have each run their rows at the same `--every`. A tool with no step starts from fresh stock.
Only columns where that metal is above the rounded part count.

At each micron along the path, the *depth* is how many whole microns the tool must come out for its
holder to clear that metal. Each unbroken run of positions with depths above the tolerance gets a
line on standard error, with its first z, its last z and its greatest depth:

    lathe: warning: from z 10000 to 11999, the holder is up to 7000 microns into uncut stock

The rows and the exit code are the same either way. The check can take about as long as the report.

## Uses and the allowance

A tool's `use` is `"roughing"`, `"finishing"` or `"grooving"`, and one without is a finishing tool.
The sequence has those three stages, in that order. Each stage chooses among its own tools, for the
metal that the earlier ones left. So the rougher stays even if the finisher could do it all, and a
groover is only chosen for what turning leaves. A stage with nothing to do has no steps.

A step's options are the chosen tools of its stage that would get no holder warning there, or all of
them if each would get one. Among those, a tool that doesn't part the bar goes before one that does,
and then the one that removes most goes first. Stages never mix, even to avoid a warning.

A tool *parts the bar* at the first column that it would, by itself, cut to the axis with finished
part somewhere beyond. A step that removes any metal beyond where an earlier step's tool parts the
bar gets one warning, with the lowest such z. These follow the holder warnings, and the cut still
counts.

    Warning: step 2 cuts metal that has been parted off at z 4.000 mm.

If a stage has a holder warning, its tools are chosen and ordered a second time. The tools that
would get one as the stage's first step are then the first to be dropped. That choice is used only
if fewer of its steps have a holder warning.

The part's `allowance` is the metal that roughing leaves for finishing. A roughing tool and its
holder rest on the *roughed shape*. In each 1 µm column of the stock, that's the highest of the part
within `axial` columns, plus `radial`, but no more than the stock's radius. It has nothing where no
part is that near, and the chuck gets no allowance. It's a staircase even with no allowance.
Allowance that no tool removes is reported like any uncut metal.

The example leaves 0.3 mm on the radius and 0.1 mm on each face. Its parting blade and its threader
count as grooving tools. If any tool has a `use`, the report gives each step's, and where it cuts:

    Sequence
      step  tool                use        removes mm²
         1  80° rougher         roughing    317.017397
         2  35° finisher        finishing    29.614530
         3  3 mm parting blade  grooving     10.037009
         4  60° threader        grooving      0.107512
         5  2 mm groover        grooving      0.048100

    Where each step cuts
      step  from z mm  to z mm  down to r mm  removes mm²
         1      8.100   62.000         0.000   317.017397
         2      8.000   60.100         0.000    29.614530
         3      8.000    8.483        14.000     0.024460
         3     16.000   20.000         9.000    10.011685
         4     40.362   41.099         8.048     0.107368
         5      8.000    8.197        14.000     0.011820
         5     46.000   46.483         5.000     0.036280

A cut is a whole run of columns in each of which the step removes something, and "down to r" is the
lowest radius that it leaves there. A cut isn't listed if all its metal was already within the
tolerance of the part, so a step's rows may add up to less than its area.

## The two files

Every number is in whole microns, up to 10 m. A point is `[z, r]`: z runs along the bar from the
face of the jaws, and r runs outward from the axis.

```json
{
  "stock": {"radius": 5000, "length": 12000},
  "chuck": {"jaw_radius": 9000, "jaw_length": 8000, "body_radius": 40000},
  "tolerance": 10,
  "allowance": {"radial": 300, "axial": 100},
  "profile": [[0, 5000], [3000, 5000], [3000, 3000], [9000, 3000], [10000, 2000]]
}
```

The profile starts at z = 0 and never runs backward. Two points at one z make a shoulder, and any
stock past the last point is faced off. Metal that's no thicker than `tolerance`, which is 1 unless
you give it, isn't worth a tool or a mention. An `allowance` needs both numbers, and without one
both are 0.

```json
{"tools": [{
  "name": "2 mm groover",
  "use": "grooving",
  "cutter": [[0, 0], [2000, 0], [2000, 3500], [0, 3500]],
  "holder": [[0, 3500], [9000, 3500], [9000, 40000], [0, 40000]]
}]}
```

A tool is drawn as it's mounted, pointing toward smaller r, with both polygons around one origin of
your choice. Only the cutter removes metal. An outline's sides may cross or touch at a point, but if
two share a stretch, it's refused with a message like `tools[1].holder: doubles back at [9000, 0]`.

## How it measures

A tool's positions are whole microns, and it rests on the profile just as you gave it. So a form
tool reaches the bottom of the groove that it was ground for.

To measure metal, the bar is divided into columns 1 µm wide. The part is rounded outward to a whole
micron in each, and a column counts as cut to the lowest that a cutter gets in it, rounded down, but
no lower than the rounded part. So cylinders and shoulders are exact, and a taper is a staircase of
1 µm columns. Areas are of the half section, from the axis outward. The example takes about 0.1 s,
and a 10 m bar with its five tools about 9 s and 1.5 GB, however large the allowance. Holder warnings
make it slower, since each step then tries other tools: 24 steps on a 1 m bar take about 30 s if
every one has a warning. A stage that's chosen a second time can take twice as long.

## What's proved

These hold for every part and every set of tools, once they've been read, if the run doesn't crash.
They're about the figures that are worked out. Printing and drawing them is only tested.

**Where a tool goes.** This covers coming in along the radius, at each whole micron along the bar.
It doesn't cover moving along the bar: see "Limits".
- No point on the outline of a cutter or a holder is inside the profile that you gave or the chuck,
  at the deepest position or on the way in.
- Nor is any point of a roughing tool inside the roughed shape, so the whole allowance is there when
  roughing ends.
- A tool goes as deep as it can. One micron deeper would break one of those two rules, unless the
  whole cutter has already passed the axis.
- With `--every`, a tool is never deeper than on its full path. Its r changes only at stations, and
  is the deepest that's safe until the next one. An N of 1 gives the full path.

**What's cut.** Metal is measured in 1 µm columns, as above. These rules are for each tool's full
path, without `--every`, and they count a cut even if it has a warning.
- A tool leaves the part and whatever its cutter misses, and nothing else.
- The areas removed and the area remaining add up exactly to the stock's.
- Each step removes metal that no earlier one did, and is credited with just that metal.
- The sequence cuts everywhere to within the tolerance of what any tool could. Wherever some tool
  could come within the tolerance of the part, the sequence does.
- The stages never mix. By the end of each, the rule above holds for that stage's tools, and it
  wouldn't with any of the stage's steps left out.
- A step's cuts are listed in order, with their true area and lowest radius. One is left out just
  when all its metal was already within the tolerance of the part.
- All metal that's left beyond the tolerance is in a listed place, and no tool could have finished
  it. Places are listed once each, in order, with their true thickness and area.

**Warnings.** The report's are about whether a cut can be made, and not about the rows of `--path`.
- A step has a holder warning just when there's no way to make its cut, to within the tolerance,
  with its holder clear of the uncut stock that's still there when the step ends.
- If the chosen tools have an order that keeps the stages and has no holder warning, the sequence
  has none.
- A step has a parting warning just when it removes metal beyond where an earlier step's tool parts
  the bar, and the warning gives the lowest such z.
- `--path` warns of just those positions whose depth is above the tolerance, for the metal described
  under "Warnings on a path". Its runs are whole and in order, each with its greatest depth.

**What's accepted.**
- A part whose numbers are in range is accepted just when its profile starts at z = 0, has some
  length, never runs backward and stays inside the stock, and the jaws are as wide as the stock or
  wider.
- An outline whose corners aren't all in a line is accepted just when no two of its sides share more
  than a point.

## What's only tested

- Reading the files, and passing what they say to the survey. That includes refusing an outline
  that's all in a line, and the message for one that doubles back.
- The report, the sketch, the SVG and the CSV. Tests read each back on random input: every name and
  figure in the report, the sketch's heights and shading, the SVG's color at each spot and where it
  draws each tool, and every position in the CSV. The colors of up to 24 steps are tested to look
  different, and each listed place to show a whole red pixel in each view. No test opens the SVG in
  a viewer.
- Reading `--every`, and that the CSV's rows are in order and at stations.
- Which of two tools is kept, and when a stage's second choice is used. A stage is tested to have no
  holder warning if the tools that would get none as its first step can do all its work.
- That a tool that parts the bar goes after those that don't, and that otherwise each step takes the
  one that removes most of those it may take. The sequence isn't always the shortest possible.
- That a tool with no `use` is a finishing tool, and that finishing comes before grooving.
- Whether a leftover is called a groove, a corner or by the chuck.
- The range of z that the report's holder warning names, against a slow model, and the wording and
  order of all warnings.
- That `--svg` doesn't overwrite an input. The runtime also refuses a write to any other file.
- That the program doesn't crash. Overflow and indexes are checked as it runs.
