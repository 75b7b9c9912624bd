// Chooses which of a stage's tools to keep, by dropping each one that the rest can do without. The
// answer depends on the order that they're tried in, and there are two such orders.
import parallel
import ./geometry { Length }
import ./step_warnings
import ./surfaces { is_nowhere_above }
import ./tools { Reach, Use, fits_path, holds_part }
import ./workpiece { Workpiece }

// One stage's tools, and the work that the earlier stages have left for them.
pub type Selector {
  pub readonly work: read Workpiece,
  pub readonly reaches: [Reach],
  pub readonly tolerance: Length,
  pub readonly before: [Int],  // The surface that the stage starts from.
  pub readonly stage: Use,
  pub readonly goals: List<Int>,  // The most that the stage may leave in each column.
  rack: List<Size>,               // The stage's tools, as positions in `reaches`.
  weakest_first: List<Size>,      // The same, in the order that the first choice drops them.
}
  claim every reach in @reaches { holds_part(@work, reach.surface) and fits_path(@work, reach) }
  claim holds_part(@work, @before)
  claim every tool in @weakest_first { tool < @reaches.size }
  claim every tool in @rack {
    tool < @reaches.size and @reaches[tool].tool.stage() == @stage and @weakest_first.has(tool)
  }

  claim are_goals(@work, @reaches, @tolerance, @stage, @goals)
  claim are_enough(@reaches, @rack, @before, @goals)

// The chosen tools are the stage's own. They meet its goals, and wouldn't without any one of them.
pub spec fn is_choice(selector: Selector, chosen: [Size]) -> Bool {
  (reaches, before, goals) = (selector.reaches, selector.before, selector.goals)
  are_enough(reaches, chosen, before, goals) and every tool in chosen {
    tool < reaches.size
      and reaches[tool].tool.stage() == selector.stage
      and is_essential(reaches, chosen, before, goals, tool)
  }
}

// A surface is above a column's goal just if it falls short of what some tool of the stage reaches.
spec fn are_goals(
  work: Workpiece,
  reaches: [Reach],
  tolerance: Int,
  stage: Use,
  goals: [Int],
) -> Bool {
  goals.size == work.radii.size and every column, finished in work.radii {
    (every reach in reaches {
      reach.tool.stage() != stage
        or goals[column] <= goal_for(finished, reach.surface[column], tolerance)
    })
      and (goals[column] >= work.stock.radius or any reach in reaches {
        reach.tool.stage() == stage
          and goals[column] == goal_for(finished, reach.surface[column], tolerance)
      })
  }
}

spec fn goal_for(finished: Int, reached: Int, tolerance: Int) -> Int {
  tolerance + if reached > finished + tolerance { reached } else { finished }
}

pub fn Selector.new(
  work: Workpiece,
  reaches: [Reach],
  tolerance: Length,
  before: [Int],
  stage: Use,
) -> Selector {
  proved require every reach in reaches {
    holds_part(work, reach.surface) and fits_path(work, reach)
  }

  proved require holds_part(work, before)
  claim result.work == work and result.reaches == reaches and result.tolerance == tolerance
  claim result.before == before and result.stage == stage

  rack = List
    .filled_by(reaches.size, tool => Size(tool))
    .filter(tool => reaches[tool].tool.stage() == stage)
  best = best_surface(work, reaches, rack)
  goals = List.filled_by(best.size, at => allowed_radius(work.radii[at], best[at], tolerance))

  // Of two tools that remove the same, the later one is dropped first.
  removed_by = reaches.map(reach => surfaces.area_above(before, reach.surface))
  weakest_first = rack.sorted_by(tool => (removed_by[tool], -tool))
  Selector { work, reaches, tolerance, before, stage, rack, weakest_first, goals }
}

// Drops the tools that remove least first.
pub fn Selector.first_choice(self) -> List<Size> {
  claim is_choice(self, result)

  needed_tools(@reaches, @rack, @weakest_first, @before, @goals)
}

// Drops the tools that would get a holder warning as the stage's first step before the rest.
// Returns none if that keeps the same tools as the `first` choice.
pub fn Selector.second_choice(self, first: [Size]) -> List<Size>? {
  claim if result is some(chosen) { is_choice(self, chosen) }

  // If no tool could be dropped, the order makes no difference, and finding warnings is slow.
  if first == @rack { return none }

  warned_first = parallel
    .map(@weakest_first, tool => {
      (tool, step_warnings.find(@work, @reaches[tool], @before, @tolerance).is_empty())
    })
    .sorted_by(((_, is_clear)) => is_clear)
    .map(((tool, _)) => tool)
  second = needed_tools(@reaches, @rack, warned_first, @before, @goals)
  if second == first { none } else { second }
}

// What would be left of fresh stock if all of these tools were used.
fn best_surface(work: Workpiece, reaches: [Reach], rack: [Size]) -> List<Int> {
  proved require every tool in rack {
    tool < reaches.size and holds_part(work, reaches[tool].surface)
  }

  claim holds_part(work, result)
  claim every tool in rack { is_nowhere_above(result, reaches[tool].surface) }
  claim every column in 0..result.size {
    result[column] == work.stock.radius
      or any tool in rack { result[column] == reaches[tool].surface[column] }
  }

  var best = work.stock.fresh_surface()
  for tool in rack { surfaces.cut(edit best, reaches[tool].surface) }

  best
}

// The most that may be left in a column where a tool could get down to `reached`. If that finishes
// the part then the plan has to, and otherwise it has to come near.
fn allowed_radius(finished: Int, reached: Int, tolerance: Length) -> Int {
  if reached <= finished + tolerance { finished + tolerance } else { reached + tolerance }
}

// Starts with the whole rack, and drops each tool that the rest can do without, in the given order.
fn needed_tools(
  reaches: [Reach],
  rack: [Size],
  order: [Size],
  before: [Int],
  goals: [Int],
) -> List<Size> {
  proved require before.size == goals.size,
    every reach in reaches { reach.surface.size == goals.size }
  proved require every tool in rack { tool < reaches.size and order.has(tool) }
  proved require are_enough(reaches, rack, before, goals)
  claim every tool in result { rack.has(tool) }
  claim are_enough(reaches, result, before, goals)
  claim every tool in result { is_essential(reaches, result, before, goals, tool) }

  var kept = copy rack
  for done, tool in order {
    invariant every each in kept { rack.has(each) }

    // In any order, the kept tools still do the job, and those that have been tried are needed.
    invariant are_enough(reaches, kept, before, goals)
    invariant every each in kept {
      order[done..].has(each) or is_essential(reaches, kept, before, goals, each)
    }

    others = kept.filter(other => other != tool)
    if meets_goals(reaches, others, before, goals) { kept = others }
  }

  kept
}

spec fn are_enough(reaches: [Reach], chosen: [Size], before: [Int], goals: [Int]) -> Bool {
  every column, goal in goals {
    before[column] <= goal or any tool in chosen { reaches[tool].surface[column] <= goal }
  }
}

// In some column, none of the others meets the goal.
pub spec fn is_essential(
  reaches: [Reach],
  chosen: [Size],
  before: [Int],
  goals: [Int],
  tool: Int,
) -> Bool {
  any column, goal in goals {
    before[column] > goal
      and every other in chosen { other == tool or reaches[other].surface[column] > goal }
  }
}

fn meets_goals(reaches: [Reach], chosen: [Size], before: [Int], goals: [Int]) -> Bool {
  proved require before.size == goals.size
  proved require every tool in chosen {
    tool < reaches.size and reaches[tool].surface.size == goals.size
  }

  claim result == are_enough(reaches, chosen, before, goals)

  for column, goal in goals {
    if before[column] <= goal { continue }
    if not chosen.any(tool => reaches[tool].surface[column] <= goal) { return false }
  }

  true
}
