# Notes

## Rules that must always hold
1. Neither a tool nor its holder ever enters the finished part or the chuck, upright sides included.
   That goes for every position that a row of `--path` holds for, with or without `--every`.
2. No point of a roughing tool or its holder ever enters the roughed shape, so the whole allowance
   is there when roughing ends.
3. A tool goes as deep as it safely can, so a groove is only called out of reach if it is.
4. The area removed and the area remaining add up exactly to the starting stock.
5. Every step removes something new, and none can be left out of its own stage.
6. The whole sequence leaves no metal, beyond the tolerance, that some tool could remove.
7. The stages are roughing, finishing and grooving, in that order, and they never mix.
8. If some order of the chosen tools that keeps the stages has no holder warning, the report has
   none.
9. The rows of `--path` are in order of z, and each is at a station. `--every 1` changes nothing.
10. `--path` warns of just those positions whose depth is above the tolerance.
11. No step cuts a piece that an earlier step parted off, without a warning.
12. Every listed place shows red in the SVG.

## Other rules
- Only the finished part, the chuck and, for a roughing tool, the roughed shape stop a tool. A step
  gets a holder warning where its cut can't be made without the holder entering stock that's still
  there when the step ends. That cut still counts, and `--path` still lists it.
- A station's r is the highest of the tool's deepest positions from that station up to, but not
  including, the next. The last station has its own. Two stations with the same such r share a row.
- The report's areas and warnings are for the full path. One from `--every` may leave more metal.
- `--path` gives its warnings before its rows, so that a reader that stops early doesn't lose them.
- The roughed shape ends where the stock does, and the chuck doesn't count as part beside it.
- A `use` or an `allowance` of `null` is refused. With no roughing tool, an allowance does nothing.
- The sequence needn't be the shortest, so long as no step can be left out of its stage.
- In every stage, roughing too, a column is finished when it's within the tolerance of the part.
- A `use` on any tool in the rack, chosen or not, adds the `use` column and the table of cuts.
- A profile may touch the axis before its end, as a parting cut does. What lies beyond is still part.
- Within its stage a tool is judged by its shape, so a parting blade with no `use` may turn a shaft.
- Areas are of the half section, so the stock's is its radius times its length.
- Numbers beyond 10 m are refused. There's no limit on tools or corners.
- Touching isn't entering, so a tool fits a groove of exactly its own shape.
- Tools come in only along the radius, and aren't turned or flipped. There's no boring or undercut.
- The jaws reach back from z = 0 by `jaw_length`, and the chuck's body goes on behind them without
  end. Jaws can't be narrower than the stock.
- Where there's no part, a cutter may pass the axis.
- An upright line of no thickness in a profile isn't metal.
- A polygon needs three corners that aren't in a line. It may be concave, cross or touch itself at
  a point, repeat a corner in a row or at the end, and have a corner midway along a side.
- A cutter or a holder is refused if any two of its sides share more than a point, whichever tool
  `--path` names. The message gives one corner on one such stretch, in the first outline with any.
- Tools' names have to differ, and an unknown field in either file is refused.
- A stage's tools are dropped while the rest of them can do without them, beginning with those that
  remove least of what the earlier stages left, and of two that are alike the later one. A second
  choice keeps that order among the tools that would get a holder warning, and among the rest.
- Of two tools that are equally fit for a step, the one that's listed first goes first.
- Thickness and tolerance are measured along the radius.
- A leftover is "by the chuck" if it starts at z = 0, a "groove" if the part rises on both sides of
  it, and otherwise a "corner". Thinner metal between two thick places joins them into one.
- The uncut total includes metal within the tolerance, so it can be more than the listed places'.
- The sketch, and the SVG of a very slender or very flat part, aren't to scale. Close-ups are,
  to within a pixel.
- In the SVG, a pixel is a unit of its 1,000-wide page. One that holds any metal beyond the
  tolerance is all red. In a tool's panel, that includes metal that another tool would remove.
- In the SVG, up to 24 steps have colors that can be told apart. Later ones may look alike.
- The SVG shows U+FFFE or U+FFFF in a tool's name as U+FFFD, since XML forbids them.
- `--svg` never overwrites an input.
