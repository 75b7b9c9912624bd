// Makes a plan, one stage after another. selection.stet chooses each stage's tools, ordering.stet
// puts them in order, and plan.stet has the rules that the result is proved to follow.
import ./geometry { Length }
import ./ordering { extends }
import ./plan {
  Plan, Step, adds_up, is_matched, is_needed, is_what_remains, keeps_stages, new_area, rank,
  removes_new, warns_if_parted, warns_only_if_stuck,
}
import ./selection {
  allowed_radius, are_enough, best_surface, is_essential, needed_tools, warned_first,
}
import ./surfaces { is_nowhere_above }
import ./tools { Reach, Use, fits_path, holds_part }
import ./workpiece { Workpiece }

part proofs/planner

pub fn choose(work: Workpiece, reaches: [Reach], tolerance: Length) -> Plan {
  proved require every reach in reaches {
    holds_part(work, reach.surface) and fits_path(work, reach)
  }

  claim warns_only_if_stuck(work, reaches, tolerance, result.steps)
  claim warns_if_parted(work, reaches, result.steps)
  claim holds_part(work, result.surface)
  claim every step in result.steps { step.tool < reaches.size and step.removed > 0 }
  claim is_what_remains(work, reaches, result.steps, result.surface)
  claim result.steps.sum(step => step.removed) + result.surface.sum()
    == work.stock.radius * work.stock.length
  claim every at in 0..result.steps.size {
    removes_new(work, reaches, result.steps[..at], result.steps[at].tool)
  }

  claim every at, step in result.steps {
    step.removed == new_area(work, reaches, result.steps[..at], step.tool)
  }

  claim keeps_stages(reaches, result.steps)
  claim every at in 0..result.steps.size { is_needed(work, reaches, tolerance, result.steps, at) }
  claim every reach in reaches { is_matched(work, reaches, tolerance, result.steps, reach) }

  // No tool, used or not, would do better by more than the tolerance, or finish what the plan
  // doesn't.
  claim every reach in reaches {
    every column, finished in work.radii {
      result.surface[column] <= reach.surface[column] + tolerance
        and if reach.surface[column] <= finished + tolerance {
          result.surface[column] <= finished + tolerance
        }
    }
  }

  var planned = Plan { steps: [], surface: work.stock.fresh_surface() }
  for done, stage in Use.all {
    // Between stages, the plan is a whole one for the tools of the stages so far.
    invariant adds_up(work, reaches, planned.steps, planned.surface)
    invariant has_stages(work, reaches, tolerance, planned.steps, done)
    invariant warns_if_parted(work, reaches, planned.steps)

    planned = add_stage(work, reaches, tolerance, planned, stage)
  }

  planned
}

// Chooses and orders one stage's tools, for the metal that the earlier stages have left.
fn add_stage(
  work: Workpiece,
  reaches: [Reach],
  tolerance: Length,
  take earlier: Plan,
  stage: Use,
) -> Plan {
  proved require every reach in reaches {
    holds_part(work, reach.surface) and fits_path(work, reach)
  }

  proved require adds_up(work, reaches, earlier.steps, earlier.surface)
  proved require has_stages(work, reaches, tolerance, earlier.steps, Int(stage))
  proved require warns_if_parted(work, reaches, earlier.steps)
  claim adds_up(work, reaches, result.steps, result.surface)
  claim warns_if_parted(work, reaches, result.steps)
  claim has_stages(work, reaches, tolerance, result.steps, Int(stage) + 1)

  rack = List
    .filled_by(reaches.size, tool => Size(tool))
    .filter(tool => reaches[tool].tool.stage() == stage)
  if rack.is_empty() { return earlier }

  best = best_surface(work, reaches, rack)
  goals = List.filled_by(best.size, at => allowed_radius(work.radii[at], best[at], tolerance))

  // Those that remove the least are dropped first, and of two that remove the same, the later one.
  removed_by = reaches.map(reach => surfaces.area_above(earlier.surface, reach.surface))
  order = rack.sorted_by(tool => (removed_by[tool], -tool))
  needed = needed_tools(reaches, rack, order, earlier.surface, goals)
  spec before = earlier
  planned = ordering.add_steps(work, reaches, needed, tolerance, earlier)
  proof one_more_stage(work, reaches, tolerance, before, Int(stage), best, goals, needed, planned)
  if warned_steps(planned.steps) == warned_steps(earlier.steps) or needed == rack { return planned }

  // Other tools may do the same job with fewer holder warnings.
  second_order = warned_first(work, reaches, order, earlier.surface, tolerance)
  others = needed_tools(reaches, rack, second_order, earlier.surface, goals)
  if others == needed { return planned }

  second = ordering.add_steps(work, reaches, others, tolerance, earlier)
  proof one_more_stage(work, reaches, tolerance, before, Int(stage), best, goals, others, second)
  if warned_steps(second.steps) < warned_steps(planned.steps) { second } else { planned }
}

fn warned_steps(steps: [Step]) -> Int { steps.count(step => not step.holder_warnings.is_empty()) }
