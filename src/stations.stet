// Coarsens a tool's path, so that it moves in or out only at stations: the first position, the
// last, and each z between them that's a multiple of the spacing.
import ./geometry { max_microns }
import ./tools { Reach, Tool, holds_part, is_safe }
import ./workpiece { Workpiece }

pub type Spacing = Int where 1 <= it <= max_microns

// Of `count` positions from z = `first_z` on, this one is a station.
spec fn is_station(at: Int, first_z: Int, count: Int, spacing: Int) -> Bool {
  at == 0 or at == count - 1 or (first_z + at).floor_mod(spacing) == 0
}

// These two positions come under the same station.
spec fn share_station(a: Int, b: Int, first_z: Int, count: Int, spacing: Int) -> Bool {
  every at in min(a, b) + 1..=max(a, b) { not is_station(at, first_z, count, spacing) }
}

// The r that the tool holds at each of its positions along the bar.
pub fn held_path(work: Workpiece, tool: Tool, spacing: Spacing) -> List<Int> {
  spec first_z = tool.positions(work).start
  spec deepest = tool.deepest_path(work)
  claim result.size == deepest.size
  claim if spacing == 1 { result == deepest }

  // It's never below its deepest safe position, so safety.never_enters covers it.
  claim every at, r in result { r >= deepest[at] and is_safe(work, tool, first_z + at, r) }

  // It moves only at stations, and is no higher than some position under that station needs.
  claim every at in 1..result.size {
    result[at] == result[at - 1] or is_station(at, first_z, result.size, spacing)
  }

  claim every at, r in result {
    any peak in 0..result.size {
      deepest[peak] == r and share_station(at, peak, first_z, result.size, spacing)
    }
  }

  var path = tool.deepest_path(work)
  level(edit path, tool.positions(work).start, spacing)
  prove every at, r in path { is_safe(work, tool, first_z + at, r) } by {
    tools.safe_higher(work, tool, first_z + at, deepest[at], r)
  }

  path
}

// What a tool's held path leaves of fresh stock, given what its deepest one does.
pub fn held_surface(work: Workpiece, reach: Reach, spacing: Spacing) -> List<Int> {
  proved require holds_part(work, reach.surface)
  claim holds_part(work, result)
  claim if reach.tool.reach(work) returns full {
    if held_path(work, reach.tool, spacing) returns held {
      reach != full or result == reach.tool.surface_after(work, held)
    }
  }

  if spacing == 1 { return reach.surface }

  var path = copy reach.path
  level(edit path, reach.tool.positions(work).start, spacing)
  reach.tool.surface_after(work, path)
}

// `path` has an r for each z from `first_z` on. The tool holds one r from each station until the
// next, so all of that stretch is raised to its highest. The station's own r might cut into a
// shoulder further on.
fn level(edit path: [Int], first_z: Int, spacing: Spacing) {
  claim if spacing == 1 { path == old path }
  claim every at in 0..path.size { is_leveled(path, old path, at, first_z, spacing) }

  if spacing == 1 { return }

  // The last position is a stretch by itself.
  var start = 0
  while start < path.size - 1 {
    invariant 0 <= start and is_station(start, first_z, path.size, spacing)
    invariant every at in 0..start { is_leveled(path, old path, at, first_z, spacing) }
    invariant every at in start..path.size { path[at] == (old path)[at] }

    end = min(start + gap_after(first_z + start, spacing), path.size - 1)
    highest = path[start..end].max() else panic("a stretch holds its station")
    for at in start..end { path[at] = highest }
    start = end
  }
}

spec fn is_leveled(path: [Int], before: [Int], at: Int, first_z: Int, spacing: Int) -> Bool {
  path[at] >= before[at]
    and (is_station(at, first_z, path.size, spacing) or path[at] == path[at - 1])
    and any peak in 0..path.size {
      before[peak] == path[at] and share_station(at, peak, first_z, path.size, spacing)
    }
}

// How far it is from z to the next multiple of the spacing.
fn gap_after(z: Int, spacing: Spacing) -> Int {
  claim result >= 1 and (z + result).floor_mod(spacing) == 0
  claim every between in z + 1..z + result { between.floor_mod(spacing) != 0 }

  spacing - z.floor_mod(spacing)
}
