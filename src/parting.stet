// Finds where the bar is cut through, and the cuts that would be made on the piece that drops off.
import ./workpiece { Workpiece }

// The first column where this surface is down to the axis, with finished part somewhere beyond.
pub fn first_break(work: Workpiece, surface: [Int]) -> Int? {
  require surface.size == work.radii.size

  last = try work.radii.find_last_where(radius => radius > 0)
  surface[..last].find(0)
}

// Where the surface `before` first breaks, if a tool that gets down to `reached` cuts beyond that.
pub fn break_before_cut(work: Workpiece, before: [Int], reached: [Int]) -> Int? {
  require before.size == work.radii.size, reached.size == before.size

  z = try first_break(work, before)
  for column in z + 1..before.size {
    if reached[column] < before[column] { return z }
  }

  none
}
