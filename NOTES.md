# Notes

## Open questions about the spec
None.

## Rules that must always hold
1. Neither a tool nor its holder ever enters the finished part or the chuck, upright sides included.
2. A tool goes as deep as it safely can, so a groove is only called out of reach if it is.
3. The area removed and the area remaining add up exactly to the starting stock.
4. A tool is in the sequence only if it removes something new.
5. Keeping the sequence short never leaves metal, beyond the tolerance, that some tool could remove.
6. If some order of the chosen tools has no warning, the report has none.

## Other rules
- Only the finished part and the chuck stop a tool. A step gets a warning where its cut can't be
  made without the holder entering stock that's still there when the step ends. That cut still
  counts, and `--path` still lists it.
- The sequence needn't be the shortest, so long as no step can be left out.
- A profile may touch the axis before its end, as a parting cut does. What lies beyond is still part.
- A tool that's given only as outlines is judged by its shape, so a parting blade may rough.
- Areas are of the half section, so the stock's is its radius times its length.
- Numbers beyond 10 m are refused. There's no limit on tools or corners.
- Touching isn't entering, so a tool fits a groove of exactly its own shape.
- Tools come in only along the radius, and aren't turned or flipped. There's no boring or undercut.
- The jaws reach back from z = 0 by `jaw_length`, and the chuck's body goes on behind them without
  end. Jaws can't be narrower than the stock.
- Where there's no part, a cutter may pass the axis.
- An upright line of no thickness in a profile isn't metal.
- A polygon needs three corners that aren't in a line. It may be concave, cross or touch itself at
  a point, repeat a corner in a row or at the end, and have a corner midway along a side.
- A cutter or a holder is refused if any two of its sides share more than a point, whichever tool
  `--path` names. The message gives one corner on one such stretch, in the first outline with any.
- Tools' names have to differ, and an unknown field in either file is refused.
- Tools are dropped while the rest can do without them, beginning with those that remove least, and
  of two that are alike the later one.
- Each step takes the unused chosen tool that removes most, of those that would get no warning
  there, or of them all if each would get one. A tie goes to the tool that's listed first.
- Thickness and tolerance are measured along the radius.
- A leftover is "by the chuck" if it starts at z = 0, a "groove" if the part rises on both sides of
  it, and otherwise a "corner". Thinner metal between two thick places joins them into one.
- The uncut total includes metal within the tolerance, so it can be more than the listed places'.
- The sketch, and the SVG of a very slender or very flat part, aren't to scale. Close-ups are.
- In the SVG, up to 24 steps have colors that can be told apart. Later ones may look alike.
- The SVG shows U+FFFE or U+FFFF in a tool's name as U+FFFD, since XML forbids them.
- `--svg` never overwrites an input.
