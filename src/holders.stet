// When a holder is in uncut stock, and how far its tool has to come out to free it. The warnings
// on a step and those on a path both rest on this.
import ./geometry { all_stay_above, max_microns, span_of }
import ./slide { Ground }
import ./tools { Reach, Tool, air, holds_part }
import ./workpiece { Workpiece }

part proofs/holders

// With the tool's origin at (z, r), its holder is outside the uncut stock, which is whatever
// `metal` has above the part.
pub spec fn misses_stock(work: Workpiece, tool: Tool, metal: [Int], z: Int, r: Int) -> Bool {
  every column, finished in work.radii {
    metal[column] <= finished or all_stay_above(tool.holder.sides, column - z, metal[column] - r)
  }
}

// `path` is the reach's own, raised by just enough at each position for the holder to miss stock.
pub spec fn is_raised_path(work: Workpiece, reach: Reach, metal: [Int], path: [Int]) -> Bool {
  first = reach.tool.positions(work).start
  path.size == reach.path.size and every at in 0..path.size {
    path[at] >= reach.path[at]
      and misses_stock(work, reach.tool, metal, first + at, path[at])
      and (path[at] == reach.path[at]
        or not misses_stock(work, reach.tool, metal, first + at, path[at] - 1))
  }
}

// The tool's path, raised wherever its holder would be inside `metal`. Finished columns are left
// out, since the path clears the part already, and may touch it below their rounded radii.
pub fn raised_path(work: Workpiece, reach: Reach, metal: [Int]) -> List<Int> {
  proved require holds_part(work, metal), tools.fits_path(work, reach)
  claim is_raised_path(work, reach, metal, result)

  (tool, count) = (reach.tool, reach.path.size)
  span = span_of(tool.holder.sides)
  first = tool.positions(work).start
  start = first + span.start
  levels = List.filled_by(count + span.size(), at => {
    column = start + at
    if 0 <= column < metal.size and metal[column] > work.radii[column] {
      metal[column]
    } else {
      air
    }
  })

  ground = Ground { start, levels }
  heights = slide.resting_heights(tool.holder.sides, ground, first, count, tool.full_plunge())
  path = List.filled_by(count, at => max(heights[at], reach.path[at]))
  prove every at in 0..count {
    misses_stock(work, tool, metal, first + at, path[at])
      and (path[at] == reach.path[at]
        or not misses_stock(work, tool, metal, first + at, path[at] - 1))
  } by {
    misses_is_clear(work, tool, metal, ground, first + at, heights[at])
    misses_higher(work, tool, metal, first + at, heights[at], path[at])
    if path[at] != reach.path[at] {
      misses_is_clear(work, tool, metal, ground, first + at, path[at] - 1)
    }
  }

  path
}
