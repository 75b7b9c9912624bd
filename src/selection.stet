// Chooses which of a stage's tools to keep.
import parallel
import ./geometry { Length }
import ./step_warnings
import ./surfaces { is_nowhere_above }
import ./tools { Reach, fits_path, holds_part }
import ./workpiece { Workpiece }

// Moves the tools that would get a holder warning on the surface `before` ahead of the rest.
pub fn warned_first(
  work: Workpiece,
  reaches: [Reach],
  order: [Size],
  before: [Int],
  tolerance: Length,
) -> List<Size> {
  proved require every reach in reaches {
    holds_part(work, reach.surface) and fits_path(work, reach)
  }

  proved require holds_part(work, before), every tool in order { tool < reaches.size }
  claim every tool in order { result.has(tool) }

  parallel
    .map(
      order,
      tool => (tool, step_warnings.find(work, reaches[tool], before, tolerance).is_empty()),
    )
    .sorted_by(((_, is_clear)) => is_clear)
    .map(((tool, _)) => tool)
}

// What would be left of fresh stock if all of these tools were used.
pub fn best_surface(work: Workpiece, reaches: [Reach], rack: [Size]) -> List<Int> {
  proved require every tool in rack {
    tool < reaches.size and holds_part(work, reaches[tool].surface)
  }

  claim holds_part(work, result)
  claim every tool in rack { is_nowhere_above(result, reaches[tool].surface) }
  claim every column in 0..result.size {
    result[column] == work.stock.radius
      or any tool in rack { result[column] == reaches[tool].surface[column] }
  }

  var best = work.stock.fresh_surface()
  for tool in rack { surfaces.cut(edit best, reaches[tool].surface) }

  best
}

// The most that may be left in a column where a tool could get down to `reached`. If that finishes
// the part then the plan has to, and otherwise it has to come near.
pub fn allowed_radius(finished: Int, reached: Int, tolerance: Length) -> Int {
  if reached <= finished + tolerance { finished + tolerance } else { reached + tolerance }
}

// Starts with the whole rack, and drops each tool that the rest can do without, in the given order.
pub fn needed_tools(
  reaches: [Reach],
  rack: [Size],
  order: [Size],
  before: [Int],
  goals: [Int],
) -> List<Size> {
  proved require before.size == goals.size,
    every reach in reaches { reach.surface.size == goals.size }
  proved require every tool in rack { tool < reaches.size and order.has(tool) }
  proved require are_enough(reaches, rack, before, goals)
  claim every tool in result { rack.has(tool) }
  claim are_enough(reaches, result, before, goals)
  claim every tool in result { is_essential(reaches, result, before, goals, tool) }

  var kept = copy rack
  for done, tool in order {
    invariant every each in kept { rack.has(each) }

    // In any order, the kept tools still do the job, and those that have been tried are needed.
    invariant are_enough(reaches, kept, before, goals)
    invariant every each in kept {
      order[done..].has(each) or is_essential(reaches, kept, before, goals, each)
    }

    others = kept.filter(other => other != tool)
    if meets_goals(reaches, others, before, goals) { kept = others }
  }

  kept
}

pub spec fn are_enough(reaches: [Reach], chosen: [Size], before: [Int], goals: [Int]) -> Bool {
  every column, goal in goals {
    before[column] <= goal or any tool in chosen { reaches[tool].surface[column] <= goal }
  }
}

// In some column, none of the others meets the goal.
pub spec fn is_essential(
  reaches: [Reach],
  chosen: [Size],
  before: [Int],
  goals: [Int],
  tool: Int,
) -> Bool {
  any column, goal in goals {
    before[column] > goal
      and every other in chosen { other == tool or reaches[other].surface[column] > goal }
  }
}

fn meets_goals(reaches: [Reach], chosen: [Size], before: [Int], goals: [Int]) -> Bool {
  proved require before.size == goals.size
  proved require every tool in chosen {
    tool < reaches.size and reaches[tool].surface.size == goals.size
  }

  claim result == are_enough(reaches, chosen, before, goals)

  for column, goal in goals {
    if before[column] <= goal { continue }
    if not chosen.any(tool => reaches[tool].surface[column] <= goal) { return false }
  }

  true
}
