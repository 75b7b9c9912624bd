// Makes a plan, one stage after another. selection.stet chooses each stage's tools, ordering.stet
// puts them in order, and plan.stet has the rules that the result is proved to follow.
import ./geometry { Length }
import ./ordering { extends }
import ./plan {
  Plan, Step, adds_up, is_matched, is_needed, is_what_remains, keeps_stages, new_area, rank,
  removes_new, warns_if_parted, warns_only_if_stuck,
}
import ./selection { Selector }
import ./surfaces { is_nowhere_above }
import ./tools { Reach, Use, fits_path, holds_part }
import ./workpiece { Workpiece }

part proofs/planner

pub fn choose(work: Workpiece, reaches: [Reach], tolerance: Length) -> Plan {
  proved require every reach in reaches {
    holds_part(work, reach.surface) and fits_path(work, reach)
  }

  claim warns_only_if_stuck(work, reaches, tolerance, result.steps)
  claim warns_if_parted(work, reaches, result.steps)
  claim holds_part(work, result.surface)
  claim every step in result.steps { step.tool < reaches.size and step.removed > 0 }
  claim is_what_remains(work, reaches, result.steps, result.surface)
  claim result.steps.sum(step => step.removed) + result.surface.sum()
    == work.stock.radius * work.stock.length
  claim every at in 0..result.steps.size {
    removes_new(work, reaches, result.steps[..at], result.steps[at].tool)
  }

  claim every at, step in result.steps {
    step.removed == new_area(work, reaches, result.steps[..at], step.tool)
  }

  claim keeps_stages(reaches, result.steps)
  claim every at in 0..result.steps.size { is_needed(work, reaches, tolerance, result.steps, at) }
  claim every reach in reaches { is_matched(work, reaches, tolerance, result.steps, reach) }

  // No tool, used or not, would do better by more than the tolerance, or finish what the plan
  // doesn't.
  claim every reach in reaches {
    every column, finished in work.radii {
      result.surface[column] <= reach.surface[column] + tolerance
        and if reach.surface[column] <= finished + tolerance {
          result.surface[column] <= finished + tolerance
        }
    }
  }

  var planned = Plan { steps: [], surface: work.stock.fresh_surface() }
  for done, stage in Use.all {
    // Between stages, the plan is a whole one for the tools of the stages so far.
    invariant adds_up(work, reaches, planned.steps, planned.surface)
    invariant has_stages(work, reaches, tolerance, planned.steps, done)
    invariant warns_if_parted(work, reaches, planned.steps)

    planned = add_stage(work, reaches, tolerance, planned, stage)
  }

  planned
}

// Chooses and orders one stage's tools, for the metal that the earlier stages have left.
fn add_stage(
  work: Workpiece,
  reaches: [Reach],
  tolerance: Length,
  take earlier: Plan,
  stage: Use,
) -> Plan {
  proved require every reach in reaches {
    holds_part(work, reach.surface) and fits_path(work, reach)
  }

  proved require adds_up(work, reaches, earlier.steps, earlier.surface)
  proved require has_stages(work, reaches, tolerance, earlier.steps, Int(stage))
  proved require warns_if_parted(work, reaches, earlier.steps)
  claim adds_up(work, reaches, result.steps, result.surface)
  claim warns_if_parted(work, reaches, result.steps)
  claim has_stages(work, reaches, tolerance, result.steps, Int(stage) + 1)

  if not reaches.any(reach => reach.tool.stage() == stage) { return earlier }

  selector = Selector(work, reaches, tolerance, earlier.surface, stage)
  chosen = selector.first_choice()
  first = with_choice(selector, chosen, earlier)

  // A second choice is only there to avoid holder warnings, and has to get fewer to be used.
  if warned_steps(first.steps) > warned_steps(earlier.steps)
      and selector.second_choice(chosen) is some(others) {
    second = with_choice(selector, others, earlier)
    if warned_steps(second.steps) < warned_steps(first.steps) { return second }
  }

  first
}

// The earlier stages' plan, followed by a step for each of the chosen tools.
fn with_choice(selector: Selector, chosen: [Size], earlier: Plan) -> Plan {
  spec work = selector.work
  spec reaches = selector.reaches
  proved require selection.is_choice(selector, chosen), selector.before == earlier.surface
  proved require adds_up(work, reaches, earlier.steps, earlier.surface)
  proved require has_stages(work, reaches, selector.tolerance, earlier.steps, Int(selector.stage))
  proved require warns_if_parted(work, reaches, earlier.steps)
  claim adds_up(work, reaches, result.steps, result.surface)
  claim warns_if_parted(work, reaches, result.steps)
  claim has_stages(work, reaches, selector.tolerance, result.steps, Int(selector.stage) + 1)

  longer = ordering.add_steps(selector.work, selector.reaches, chosen, selector.tolerance, earlier)
  proof one_more_stage(selector, earlier, chosen, longer)
  longer
}

fn warned_steps(steps: [Step]) -> Int { steps.count(step => not step.holder_warnings.is_empty()) }
