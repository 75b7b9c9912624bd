part of ordering

spec fn is_clear_if_any_is(
  work: Workpiece,
  reaches: [Reach],
  chosen: [Size],
  tolerance: Int,
  surface: [Int],
  step: Step,
) -> Bool {
  step.holder_warnings.is_empty()
      == step_warnings.is_clear(work, reaches[step.tool], surface, tolerance)
    and (step.holder_warnings.is_empty() or every tool in chosen {
      is_nowhere_above(surface, reaches[tool].surface)
        or not step_warnings.is_clear(work, reaches[tool], surface, tolerance)
    })
}

// At each step from `first` on with a warning, no chosen tool was clear that still has something to
// take from `surface`.
spec fn were_stuck(
  work: Workpiece,
  reaches: [Reach],
  chosen: [Size],
  tolerance: Int,
  steps: [Step],
  first: Int,
  surface: [Int],
) -> Bool {
  every at, step in steps {
    at < first or step.holder_warnings.is_empty() or every tool in chosen {
      is_nowhere_above(surface, reaches[tool].surface)
        or not is_clear_after(work, reaches, tolerance, steps[..at], tool)
    }
  }
}

proof fn one_more_step(
  work: Workpiece,
  reaches: [Reach],
  chosen: [Size],
  tolerance: Int,
  steps: [Step],
  first: Int,
  surface: [Int],
  step: Step,
) {
  require every reach in reaches { holds_part(work, reach.surface) }
  require every tool in chosen { tool < reaches.size }
  require every done in steps { done.tool < reaches.size }
  require surface.size == work.radii.size
  require every column, left in surface { left == radius_after(work, reaches, steps, column) }
  require chosen.has(step.tool), not is_nowhere_above(surface, reaches[step.tool].surface)
  require is_clear_if_any_is(work, reaches, chosen, tolerance, surface, step)
  require warns_only_if_stuck(work, reaches, tolerance, steps)
  require were_stuck(work, reaches, chosen, tolerance, steps, first, surface)
  require 0 <= first <= steps.size
  require every at in 0..first { rank(reaches, steps[at].tool) < rank(reaches, step.tool) }
  claim warns_only_if_stuck(work, reaches, tolerance, steps + [step])
  claim were_stuck(work, reaches, chosen, tolerance, steps + [step], first, surface)

  prove surface == surface_after(work, reaches, steps)
}
