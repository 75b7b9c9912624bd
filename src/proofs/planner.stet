part of planner

// These are the steps of the first `count` stages.
spec fn has_stages(
  work: Workpiece,
  reaches: [Reach],
  tolerance: Int,
  steps: [Step],
  count: Int,
) -> Bool {
  (every step in steps { rank(reaches, step.tool) < count })
    and keeps_stages(reaches, steps)
    and warns_only_if_stuck(work, reaches, tolerance, steps)
    and (every at in 0..steps.size { is_needed(work, reaches, tolerance, steps, at) })
    and every reach in reaches {
      Int(reach.tool.stage()) >= count or is_matched(work, reaches, tolerance, steps, reach)
    }
}

proof fn one_more_stage(selector: Selector, earlier: Plan, chosen: [Size], planned: Plan) {
  spec work = selector.work
  spec reaches = selector.reaches
  spec tolerance = selector.tolerance
  spec stage = Int(selector.stage)

  require selection.is_choice(selector, chosen), selector.before == earlier.surface
  require adds_up(work, reaches, earlier.steps, earlier.surface)
  require adds_up(work, reaches, planned.steps, planned.surface)
  require has_stages(work, reaches, tolerance, earlier.steps, stage)
  require warns_only_if_stuck(work, reaches, tolerance, planned.steps)
  require extends(earlier.steps, chosen, planned.steps)
  require every tool in chosen { is_nowhere_above(planned.surface, reaches[tool].surface) }

  claim has_stages(work, reaches, tolerance, planned.steps, stage + 1)

  spec steps = planned.steps
  prove every at, step in steps {
    if at < earlier.steps.size {
      rank(reaches, step.tool) < stage
    } else {
      rank(reaches, step.tool) == stage
    }
  }

  prove every at in 0..earlier.steps.size { is_needed(work, reaches, tolerance, steps, at) } by {
    prove is_needed(work, reaches, tolerance, earlier.steps, at)
  }

  prove every at in earlier.steps.size..steps.size {
    is_needed(work, reaches, tolerance, steps, at)
  } by {
    prove selection.is_essential(reaches, chosen, earlier.surface, selector.goals, steps[at].tool)
    prove every other in earlier.steps.size..steps.size {
      chosen.has(steps[other].tool) and (other == at or steps[other].tool != steps[at].tool)
    }
  }
}
