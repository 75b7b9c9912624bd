// Finds where the bar is cut through, and the cuts that would be made on the piece that drops off.
import ./workpiece { Workpiece }

// In this column the surface is down to the axis, with finished part somewhere beyond.
pub spec fn breaks_at(work: Workpiece, surface: [Int], z: Int) -> Bool {
  0 <= z < surface.size
    and surface[z] == 0
    and any column, finished in work.radii { column > z and finished > 0 }
}

// The surface `before` breaks at z, and a tool that gets down to `reached` cuts beyond that.
pub spec fn cuts_past_break(work: Workpiece, before: [Int], reached: [Int], z: Int) -> Bool {
  breaks_at(work, before, z)
    and any column in z + 1..min(before.size, reached.size) { reached[column] < before[column] }
}

// `found` is the lowest such z, or none if there isn't one.
pub spec fn is_lowest_break(work: Workpiece, before: [Int], reached: [Int], found: Int?) -> Bool {
  (if found is some(z) { cuts_past_break(work, before, reached, z) })
    and every z in 0..(found else before.size) { not cuts_past_break(work, before, reached, z) }
}

pub fn first_break(work: Workpiece, surface: [Int]) -> Int? {
  require surface.size == work.radii.size
  claim if result is some(z) { breaks_at(work, surface, z) }
  claim every z in 0..(result else surface.size) { not breaks_at(work, surface, z) }

  last = try work.radii.find_last_where(radius => radius > 0)
  surface[..last].find(0)
}

// Where the surface `before` first breaks, if a tool that gets down to `reached` cuts beyond that.
pub fn break_before_cut(work: Workpiece, before: [Int], reached: [Int]) -> Int? {
  require before.size == work.radii.size, reached.size == before.size
  claim is_lowest_break(work, before, reached, result)

  z = try first_break(work, before)
  for column in z + 1..before.size {
    if reached[column] < before[column] { return z }
  }

  none
}
