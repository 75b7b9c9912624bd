part of plan

spec fn is_clear_if_any_is(
  work: Workpiece,
  reaches: [Reach],
  chosen: [Size],
  tolerance: Int,
  surface: [Int],
  step: Step,
) -> Bool {
  step.rubs.is_empty() == rubbing.is_clear(work, reaches[step.tool], surface, tolerance)
    and (step.rubs.is_empty() or every tool in chosen {
      is_nowhere_above(surface, reaches[tool].surface)
        or not rubbing.is_clear(work, reaches[tool], surface, tolerance)
    })
}

// At each step with a warning, no tool was clear that still has something to take from `surface`.
spec fn were_stuck(
  work: Workpiece,
  reaches: [Reach],
  chosen: [Size],
  tolerance: Int,
  steps: [Step],
  surface: [Int],
) -> Bool {
  every at, step in steps {
    step.rubs.is_empty() or every tool in chosen {
      is_nowhere_above(surface, reaches[tool].surface)
        or not is_clear_after(work, reaches, tolerance, steps[..at], tool)
    }
  }
}

proof fn one_more_step(
  work: Workpiece,
  reaches: [Reach],
  chosen: [Size],
  tolerance: Int,
  steps: [Step],
  surface: [Int],
  step: Step,
) {
  require every reach in reaches { holds_part(work, reach.surface) }
  require every tool in chosen { tool < reaches.size }
  require every done in steps { done.tool < reaches.size }
  require surface.size == work.radii.size
  require every column, left in surface { left == radius_after(work, reaches, steps, column) }
  require chosen.has(step.tool), not is_nowhere_above(surface, reaches[step.tool].surface)
  require is_clear_if_any_is(work, reaches, chosen, tolerance, surface, step)
  require warns_only_if_stuck(work, reaches, tolerance, steps)
  require were_stuck(work, reaches, chosen, tolerance, steps, surface)
  claim warns_only_if_stuck(work, reaches, tolerance, steps + [step])
  claim were_stuck(work, reaches, chosen, tolerance, steps + [step], surface)

  prove surface == surface_after(work, reaches, steps)
}

proof fn radius_is_lowest(work: Workpiece, reaches: [Reach], steps: [Step], column: Int) {
  spec left = radius_after(work, reaches, steps, column)
  claim left <= work.stock.radius
  claim every step in steps { left <= radius_by(work, reaches, step.tool, column) }
  claim left == work.stock.radius
    or any step in steps { left == radius_by(work, reaches, step.tool, column) }

  if steps.size > 0 {
    radius_is_lowest(work, reaches, steps[..steps.size - 1], column)
  }
}

// If a step has a warning, the tools before it include the first `count` of any order that has
// none. Otherwise the first that's missing would have been clear at that step.
pub proof fn clear_tools_come_first(
  work: Workpiece,
  reaches: [Reach],
  tolerance: Int,
  steps: [Step],
  warned: Int,
  order: [Step],
  count: Int,
) {
  require every reach in reaches { holds_part(work, reach.surface) }
  require every step in steps { step.tool < reaches.size }
  require 0 <= warned < steps.size, 0 <= count <= order.size
  require every later in warned..steps.size {
    not is_clear_after(work, reaches, tolerance, steps[..warned], steps[later].tool)
  }

  require every other in order { steps.any(step => step.tool == other.tool) }
  require every at, other in order {
    is_clear_after(work, reaches, tolerance, order[..at], other.tool)
  }

  claim every at in 0..count {
    any earlier in 0..warned { steps[earlier].tool == order[at].tool }
  }

  if count > 0 {
    clear_tools_come_first(work, reaches, tolerance, steps, warned, order, count - 1)
    spec fewer = order[..count - 1]
    spec more = steps[..warned]
    prove every column in 0..work.radii.size {
      radius_after(work, reaches, more, column) <= radius_after(work, reaches, fewer, column)
    } by {
      radius_is_lowest(work, reaches, more, column)
      radius_is_lowest(work, reaches, fewer, column)
    }

    rubbing.stays_clear(
      work,
      reaches[order[count - 1].tool],
      surface_after(work, reaches, fewer),
      surface_after(work, reaches, more),
      tolerance,
    )
  }
}
