// Coarsens a tool's path, so that it moves in or out only at stations: the first position, the
// last, and each z between them that's a multiple of the spacing.
import ./geometry { max_microns }
import ./tools { Tool }
import ./workpiece { Workpiece }

pub type Spacing = Int where 1 <= it <= max_microns

// The r that the tool holds at each of its positions along the bar.
pub fn held_path(work: Workpiece, tool: Tool, spacing: Spacing) -> List<Int> {
  var path = tool.deepest_path(work)
  level(edit path, tool.positions(work).start, spacing)
  path
}

// `path` has an r for each z from `first_z` on. The tool holds one r from each station until the
// next, so all of that stretch is raised to its highest. The station's own r might cut into a
// shoulder further on.
fn level(edit path: [Int], first_z: Int, spacing: Spacing) {
  if spacing == 1 { return }

  // The last position is a stretch by itself.
  var start = 0
  while start < path.size - 1 {
    end = min(start + spacing - (first_z + start).floor_mod(spacing), path.size - 1)
    highest = path[start..end].max() else panic("a stretch holds its station")
    for at in start..end { path[at] = highest }
    start = end
  }
}
