part of plan

// The surface is what the steps leave, and each is credited with the new metal that it removes.
pub spec fn adds_up(work: Workpiece, reaches: [Reach], steps: [Step], surface: [Int]) -> Bool {
  holds_part(work, surface)
    and (every reach in reaches { holds_part(work, reach.surface) })
    and (every step in steps { step.tool < reaches.size and step.removed > 0 })
    and is_what_remains(work, reaches, steps, surface)
    and steps.sum(step => step.removed) + surface.sum() == work.stock.radius * work.stock.length
    and (every at in 0..steps.size { removes_new(work, reaches, steps[..at], steps[at].tool) })
    and (every column, left in surface { left == radius_after(work, reaches, steps, column) })
    and every at, step in steps {
      step.removed == new_area(work, reaches, steps[..at], step.tool)
    }
}

// These are the steps of the first `count` stages.
spec fn has_stages(
  work: Workpiece,
  reaches: [Reach],
  tolerance: Int,
  steps: [Step],
  count: Int,
) -> Bool {
  (every step in steps { rank(reaches, step.tool) < count })
    and keeps_stages(reaches, steps)
    and warns_only_if_stuck(work, reaches, tolerance, steps)
    and (every at in 0..steps.size { is_needed(work, reaches, tolerance, steps, at) })
    and every reach in reaches {
      Int(reach.tool.stage()) >= count or is_matched(work, reaches, tolerance, steps, reach)
    }
}

proof fn one_more_stage(
  work: Workpiece,
  reaches: [Reach],
  tolerance: Int,
  earlier: Plan,
  stage: Int,
  best: [Int],
  goals: [Int],
  needed: [Size],
  plan: Plan,
) {
  require tolerance >= 0, best.size == work.radii.size, goals.size == best.size
  require adds_up(work, reaches, earlier.steps, earlier.surface)
  require adds_up(work, reaches, plan.steps, plan.surface)
  require has_stages(work, reaches, tolerance, earlier.steps, stage)
  require warns_only_if_stuck(work, reaches, tolerance, plan.steps)
  require extends(earlier.steps, needed, plan.steps)
  require every tool in needed {
    tool < reaches.size
      and rank(reaches, tool) == stage
      and is_essential(reaches, needed, earlier.surface, goals, tool)
      and is_nowhere_above(plan.surface, reaches[tool].surface)
  }

  require are_enough(reaches, needed, earlier.surface, goals)
  require every reach in reaches {
    Int(reach.tool.stage()) != stage or is_nowhere_above(best, reach.surface)
  }

  require every column, finished in work.radii {
    goals[column]
        == if best[column] <= finished + tolerance {
          finished + tolerance
        } else {
          best[column] + tolerance
        }
      and (best[column] == work.stock.radius or any reach in reaches {
        Int(reach.tool.stage()) == stage and best[column] == reach.surface[column]
      })
  }

  claim has_stages(work, reaches, tolerance, plan.steps, stage + 1)

  spec steps = plan.steps
  prove every at, step in steps {
    if at < earlier.steps.size {
      rank(reaches, step.tool) < stage
    } else {
      rank(reaches, step.tool) == stage
    }
  }

  prove every at in 0..earlier.steps.size { is_needed(work, reaches, tolerance, steps, at) } by {
    prove is_needed(work, reaches, tolerance, earlier.steps, at)
  }

  prove every at in earlier.steps.size..steps.size {
    is_needed(work, reaches, tolerance, steps, at)
  } by {
    prove is_essential(reaches, needed, earlier.surface, goals, steps[at].tool)
    prove every other in earlier.steps.size..steps.size {
      needed.has(steps[other].tool) and (other == at or steps[other].tool != steps[at].tool)
    }
  }
}

pub proof fn radius_is_lowest(work: Workpiece, reaches: [Reach], steps: [Step], column: Int) {
  spec left = radius_after(work, reaches, steps, column)
  claim left <= work.stock.radius
  claim every step in steps { left <= radius_by(work, reaches, step.tool, column) }
  claim left == work.stock.radius
    or any step in steps { left == radius_by(work, reaches, step.tool, column) }

  if steps.size > 0 {
    radius_is_lowest(work, reaches, steps[..steps.size - 1], column)
  }
}

// If a step has a warning, take any order that keeps the stages and has none. The tools before that
// step include the order's first `count`, so long as those belong to no later stage. Otherwise the
// first that's missing would have been clear at that step.
pub proof fn clear_tools_come_first(
  work: Workpiece,
  reaches: [Reach],
  tolerance: Int,
  steps: [Step],
  warned: Int,
  order: [Step],
  count: Int,
) {
  require every reach in reaches { holds_part(work, reach.surface) }
  require every step in steps { step.tool < reaches.size }
  require 0 <= warned < steps.size, 0 <= count <= order.size
  require every later in warned..steps.size {
    rank(reaches, steps[later].tool) != rank(reaches, steps[warned].tool)
      or not is_clear_after(work, reaches, tolerance, steps[..warned], steps[later].tool)
  }

  require every other in order { steps.any(step => step.tool == other.tool) }
  require keeps_stages(reaches, steps)
  require every at in 0..count {
    rank(reaches, order[at].tool) <= rank(reaches, steps[warned].tool)
  }

  require every at, other in order {
    is_clear_after(work, reaches, tolerance, order[..at], other.tool)
  }

  claim every at in 0..count {
    any earlier in 0..warned { steps[earlier].tool == order[at].tool }
  }

  if count > 0 {
    clear_tools_come_first(work, reaches, tolerance, steps, warned, order, count - 1)
    spec fewer = order[..count - 1]
    spec more = steps[..warned]
    prove every column in 0..work.radii.size {
      radius_after(work, reaches, more, column) <= radius_after(work, reaches, fewer, column)
    } by {
      radius_is_lowest(work, reaches, more, column)
      radius_is_lowest(work, reaches, fewer, column)
    }

    step_warnings.stays_clear(
      work,
      reaches[order[count - 1].tool],
      surface_after(work, reaches, fewer),
      surface_after(work, reaches, more),
      tolerance,
    )
  }
}
