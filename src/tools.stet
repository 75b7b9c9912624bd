// Slides one tool in from the side at every micron along the bar, and finds what it cuts.
import ./geometry { Coordinate, Edge, Span, all_stay_above, max_microns, span_of, stays_above }
import ./slide
import ./workpiece { Workpiece }

part proofs/tools

pub type Outline = List<Edge> where it.size > 0

// Both outlines are drawn around one origin, and a position says where that origin is. Only the
// cutter removes metal.
pub data Tool { name: Text, cutter: Outline, holder: Outline }

// With its origin at (z, r), no point of the cutter or the holder is inside the part or the chuck.
pub spec fn is_safe(work: Workpiece, tool: Tool, z: Int, r: Int) -> Bool {
  every column: Int {
    if work.keep_out(column) > 0 {
      all_stay_above(tool.cutter, column - z, work.keep_out(column) - r)
        and all_stay_above(tool.holder, column - z, work.keep_out(column) - r)
    }
  }
}

// Each z from where the cutter meets one end of the stock until it has passed the other.
pub fn Tool.positions(self, work: Workpiece) -> Span {
  cutter = span_of(@cutter)
  Span { start: -cutter.end, end: work.stock.length - cutter.start }
}

// Where nothing stops a tool, it goes in until its whole cutter has passed the axis.
pub fn Tool.full_plunge(self) -> Coordinate {
  var top = @cutter[0].left.r
  for edge in @cutter { top = max(top, max(edge.left.r, edge.right.r)) }
  -top
}

// Ground for a column with no metal in it. It's too low for any tool to touch.
const air = -2 * max_microns

fn ground_level(radius: Int) -> Int {
  if radius > 0 { radius } else { air }
}

// The r of the tool's deepest safe position, for each of its positions along the bar.
pub fn Tool.deepest_path(self, work: Workpiece) -> List<Int> {
  claim result.size == @positions(work).size()
  claim every at in 0..result.size { is_safe(work, self, @positions(work).start + at, result[at]) }
  claim every at in 0..result.size {
    result[at] == @full_plunge()
      or not is_safe(work, self, @positions(work).start + at, result[at] - 1)
  }

  positions = @positions(work)
  outline = @cutter + @holder
  span = span_of(outline)
  start = positions.start + span.start
  ground =
    List.filled_by(positions.size() + span.size(), at => ground_level(work.keep_out(start + at)))
  path = slide.resting_heights(outline, ground, -span.start, positions.size(), @full_plunge())
  prove every at in 0..path.size {
    path[at] == @full_plunge() or not is_safe(work, self, positions.start + at, path[at] - 1)
  } by {
    if path[at] != @full_plunge() and is_safe(work, self, positions.start + at, path[at] - 1) {
      safe_clears(work, self, ground, start, positions.start + at, path[at] - 1)
    }
  }

  path
}

// The radius that's left in each column of fresh stock, once the cutter has gone in to `path` at
// each of its positions.
pub fn Tool.surface_after(self, work: Workpiece, path: [Int]) -> List<Int> {
  require path.size == @positions(work).size()
  claim result.size == work.stock.length

  // The lowest that the cutter gets in a column is the sliding problem turned upside down: the
  // cutter's mirror image rests on the negated path.
  mirrored = @cutter.map(edge => edge.mirrored())
  first = span_of(@cutter).end + 1
  heights =
    slide.resting_heights(mirrored, path.map(r => -r), first, work.stock.length, -work.stock.radius)
  heights.map(height => max(-height, 0))
}
