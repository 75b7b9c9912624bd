part of plan

pub proof fn radius_is_lowest(work: Workpiece, reaches: [Reach], steps: [Step], column: Int) {
  spec left = radius_after(work, reaches, steps, column)
  claim left <= work.stock.radius
  claim every step in steps { left <= radius_by(work, reaches, step.tool, column) }
  claim left == work.stock.radius
    or any step in steps { left == radius_by(work, reaches, step.tool, column) }

  if steps.size > 0 {
    radius_is_lowest(work, reaches, steps[..steps.size - 1], column)
  }
}

// If a step has a warning, take any order that keeps the stages and has none. The tools before that
// step include the order's first `count`, so long as those belong to no later stage. Otherwise the
// first that's missing would have been clear at that step.
pub proof fn clear_tools_come_first(
  work: Workpiece,
  reaches: [Reach],
  tolerance: Int,
  steps: [Step],
  warned: Int,
  order: [Step],
  count: Int,
) {
  require every reach in reaches { holds_part(work, reach.surface) }
  require every step in steps { step.tool < reaches.size }
  require 0 <= warned < steps.size, 0 <= count <= order.size
  require every later in warned..steps.size {
    rank(reaches, steps[later].tool) != rank(reaches, steps[warned].tool)
      or not is_clear_after(work, reaches, tolerance, steps[..warned], steps[later].tool)
  }

  require every other in order { steps.any(step => step.tool == other.tool) }
  require keeps_stages(reaches, steps)
  require every at in 0..count {
    rank(reaches, order[at].tool) <= rank(reaches, steps[warned].tool)
  }

  require every at, other in order {
    is_clear_after(work, reaches, tolerance, order[..at], other.tool)
  }

  claim every at in 0..count {
    any earlier in 0..warned { steps[earlier].tool == order[at].tool }
  }

  if count > 0 {
    clear_tools_come_first(work, reaches, tolerance, steps, warned, order, count - 1)
    spec fewer = order[..count - 1]
    spec more = steps[..warned]
    prove every column in 0..work.radii.size {
      radius_after(work, reaches, more, column) <= radius_after(work, reaches, fewer, column)
    } by {
      radius_is_lowest(work, reaches, more, column)
      radius_is_lowest(work, reaches, fewer, column)
    }

    step_warnings.stays_clear(
      work,
      reaches[order[count - 1].tool],
      surface_after(work, reaches, fewer),
      surface_after(work, reaches, more),
      tolerance,
    )
  }
}
