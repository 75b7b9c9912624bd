// Coarsens a tool's path, so that it moves in or out only at stations: the first position, the
// last, and each z between them that's a multiple of the spacing.
import ./geometry { max_microns }
import ./tools { Reach, Tool, fits_path, holds_part, is_safe }
import ./workpiece { Workpiece }

pub type Spacing = Int where 1 <= it <= max_microns

// Of `count` positions from z = `first_z` on, this one is a station.
spec fn is_station(at: Int, first_z: Int, count: Int, spacing: Int) -> Bool {
  at == 0 or at == count - 1 or (first_z + at).floor_mod(spacing) == 0
}

// These two positions come under the same station.
spec fn share_station(a: Int, b: Int, first_z: Int, count: Int, spacing: Int) -> Bool {
  every at in min(a, b) + 1..=max(a, b) { not is_station(at, first_z, count, spacing) }
}

// The r that the tool holds at each of its positions along the bar, and what that leaves of fresh
// stock.
pub fn held_reach(work: Workpiece, tool: Tool, spacing: Spacing) -> Reach {
  spec first_z = tool.positions(work).start
  spec deepest = tool.deepest_path(work)
  claim result.tool == tool and result.surface == tool.surface_after(work, result.path)
  claim holds_part(work, result.surface) and fits_path(work, result)
  claim result.path.size == deepest.size
  claim if spacing == 1 { result.path == deepest }

  // It's never below its deepest safe position, so safety.never_enters covers it.
  claim every at, r in result.path { r >= deepest[at] and is_safe(work, tool, first_z + at, r) }

  // It moves only at stations, and is no higher than some position under that station needs.
  claim every at in 1..deepest.size {
    result.path[at] == result.path[at - 1] or is_station(at, first_z, deepest.size, spacing)
  }

  claim every at, r in result.path {
    any peak in 0..deepest.size {
      deepest[peak] == r and share_station(at, peak, first_z, deepest.size, spacing)
    }
  }

  held = hold(work, tool, tool.deepest_path(work), spacing)
  prove every at, r in held.path { is_safe(work, tool, first_z + at, r) } by {
    tools.safe_higher(work, tool, first_z + at, deepest[at], r)
  }

  held
}

// The surface of `held_reach`, for a tool whose `full` reach has been worked out already.
pub fn held_surface(work: Workpiece, full: Reach, spacing: Spacing) -> List<Int> {
  proved require holds_part(work, full.surface)
  claim holds_part(work, result)
  claim if full.tool.reach(work) returns actual {
    if held_reach(work, full.tool, spacing) returns held {
      full != actual or result == held.surface
    }
  }

  // The path is then the full one, and working out its surface again would be slow.
  if spacing == 1 { return full.surface }

  hold(work, full.tool, full.path, spacing).surface
}

// Levels a tool's full path, and works out what that cuts.
fn hold(work: Workpiece, tool: Tool, take path: List<Int>, spacing: Spacing) -> Reach {
  level(edit path, tool.positions(work).start, spacing)
  surface = tool.surface_after(work, path)
  Reach { tool, path, surface }
}

// `path` has an r for each z from `first_z` on. The tool holds one r from each station until the
// next, so all of that stretch is raised to its highest. The station's own r might cut into a
// shoulder further on.
fn level(edit path: [Int], first_z: Int, spacing: Spacing) {
  claim if spacing == 1 { path == old path }
  claim every at in 0..path.size { is_leveled(path, old path, at, first_z, spacing) }

  // Every position is then a station, so the loop would take time and change nothing.
  if spacing == 1 { return }

  // The last position is a stretch by itself.
  var start = 0
  while start < path.size - 1 {
    invariant 0 <= start and is_station(start, first_z, path.size, spacing)
    invariant every at in 0..start { is_leveled(path, old path, at, first_z, spacing) }
    invariant every at in start..path.size { path[at] == (old path)[at] }

    end = min(start + gap_after(first_z + start, spacing), path.size - 1)
    highest = path[start..end].max() else panic("a stretch holds its station")
    for at in start..end { path[at] = highest }
    start = end
  }
}

spec fn is_leveled(path: [Int], before: [Int], at: Int, first_z: Int, spacing: Int) -> Bool {
  path[at] >= before[at]
    and (is_station(at, first_z, path.size, spacing) or path[at] == path[at - 1])
    and any peak in 0..path.size {
      before[peak] == path[at] and share_station(at, peak, first_z, path.size, spacing)
    }
}

// How far it is from z to the next multiple of the spacing.
fn gap_after(z: Int, spacing: Spacing) -> Int {
  claim result >= 1 and (z + result).floor_mod(spacing) == 0
  claim every between in z + 1..z + result { between.floor_mod(spacing) != 0 }

  spacing - z.floor_mod(spacing)
}
