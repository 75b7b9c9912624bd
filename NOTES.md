# Notes

## Rules that must always hold
1. Neither a tool nor its holder ever enters the finished part or the chuck, upright sides included.
   That goes for every position that a row of `--path` holds for, with or without `--every`.
2. No point of a roughing tool or its holder ever enters the roughed shape, so the whole allowance
   is there when roughing ends.
3. A tool goes as deep as it safely can, so a groove is only called out of reach if it is.
4. The area removed and the area remaining add up exactly to the starting stock.
5. Every step removes something new, and none can be left out of its own stage.
6. The whole sequence leaves no metal, beyond the tolerance, that some tool could remove.
7. The stages are roughing, finishing and grooving, in that order, and they never mix.
8. If some order of the chosen tools that keeps the stages has no holder warning, the report has
   none.
9. The rows of `--path` are in order of z, and each is at a station. `--every 1` changes nothing.
10. `--path` warns of just those positions whose depth is above the tolerance.
11. No step cuts a piece that an earlier step parted off, without a warning.
12. Every listed place shows red in the SVG.

## Other rules
These are the ones that neither SPEC.md nor README.md gives.

**The files**
- An unknown field in either file is refused. So is a `use` or an `allowance` of `null`, and a name
  that two tools share. There's no limit on tools or corners.
- An upright line of no thickness in a profile isn't metal.
- An outline needs three corners that aren't in a line. It may be concave, repeat a corner in a row
  or at the end, and have a corner midway along a side.
- An outline that doubles back is refused whichever tool `--path` names. The message gives one
  corner on one shared stretch, in the first outline that has any.

**The sequence**
- Where there's no part, a cutter may pass the axis.
- With no roughing tool, an allowance does nothing.
- Within its stage a tool is judged by its shape, so a parting blade with no `use` may turn a shaft.
- In every stage, roughing too, a column is finished when it's within the tolerance of the part.
- A stage's tools are dropped while the rest of them can do without them, beginning with those that
  remove least of what the earlier stages left. A second choice keeps that order among the tools
  that would get a holder warning, and among the rest.
- Of two tools that are equally fit, the one that's listed first is dropped last and goes first.

**The output**
- Thinner metal between two places that are out of reach joins them into one.
- A station's r is the highest of the tool's deepest positions from that station up to, but not
  including, the next. The last station has its own.
- `--path` gives its warnings before its rows, so that a reader that stops early doesn't lose them.
- The sketch, and the SVG of a very slender or very flat part, aren't to scale. Close-ups are, to
  within a pixel.
- In the SVG, a pixel is a unit of its 1,000-wide page. One that holds any metal beyond the
  tolerance is all red. In a tool's panel, that includes metal that another tool would remove.
- In the SVG, the colors of steps after the 24th may look alike.
- The SVG shows U+FFFE or U+FFFF in a tool's name as U+FFFD, since XML forbids them.
