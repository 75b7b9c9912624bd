// Puts a stage's chosen tools in order, and works out each one's step.
import ./geometry { Length }
import ./parting
import ./plan {
  Plan, Step, adds_up, is_clear_after, new_area, radius_after, rank, surface_after, warns_if_parted,
  warns_only_if_stuck,
}
import ./step_warnings
import ./surfaces { is_nowhere_above }
import ./tools { Reach, fits_path, holds_part }
import ./workpiece { Workpiece }

part proofs/ordering

// The earlier steps are followed by some of the chosen tools, with none used twice.
pub spec fn extends(earlier: [Step], chosen: [Size], steps: [Step]) -> Bool {
  earlier.size <= steps.size
    and (every at, step in earlier { steps[at] == step })
    and every at in earlier.size..steps.size {
      chosen.has(steps[at].tool) and every other in 0..at { steps[other].tool != steps[at].tool }
    }
}

// Puts one stage's chosen tools in order, after the earlier stages' steps. Cutting never puts metal
// in a holder's way, so taking a tool that's clear now can't cause a holder warning later.
pub fn add_steps(
  work: Workpiece,
  reaches: [Reach],
  chosen: [Size],
  tolerance: Length,
  take earlier: Plan,
) -> Plan {
  proved require every reach in reaches {
    holds_part(work, reach.surface) and fits_path(work, reach)
  }

  proved require every tool in chosen { tool < reaches.size }
  proved require adds_up(work, reaches, earlier.steps, earlier.surface)
  proved require warns_only_if_stuck(work, reaches, tolerance, earlier.steps)
  proved require warns_if_parted(work, reaches, earlier.steps)
  proved require every tool in chosen {
    every done in earlier.steps { rank(reaches, done.tool) < rank(reaches, tool) }
  }

  claim adds_up(work, reaches, result.steps, result.surface)
  claim warns_only_if_stuck(work, reaches, tolerance, result.steps)
  claim warns_if_parted(work, reaches, result.steps)
  claim extends((old earlier).steps, chosen, result.steps)
  claim every tool in chosen { is_nowhere_above(result.surface, reaches[tool].surface) }

  parters = chosen.filter(tool => parting.first_break(work, reaches[tool].surface) is not none)
  spec first = earlier.steps
  var surface = take earlier.surface, steps = take earlier.steps
  loop {
    invariant adds_up(work, reaches, steps, surface)
    invariant extends(first, chosen, steps)
    invariant warns_only_if_stuck(work, reaches, tolerance, steps)
    invariant warns_if_parted(work, reaches, steps)
    invariant were_stuck(work, reaches, chosen, tolerance, steps, first.size, surface)

    step = next_step(work, reaches, chosen, parters, surface, tolerance) else break
    proof one_more_step(work, reaches, chosen, tolerance, steps, first.size, surface, step)
    prove surface == surface_after(work, reaches, steps)
    prove step.removed == new_area(work, reaches, steps, step.tool)
    surfaces.cut(edit surface, reaches[step.tool].surface)
    steps.push(step)
  }

  Plan { steps, surface }
}

// Takes the first in order of preference that would get no holder warning, or the very first if
// they all would. Returns none if no tool would remove anything new.
fn next_step(
  work: Workpiece,
  reaches: [Reach],
  chosen: [Size],
  parters: [Size],
  surface: [Int],
  tolerance: Length,
) -> Step? {
  proved require every tool in chosen {
    tool < reaches.size
      and holds_part(work, reaches[tool].surface)
      and fits_path(work, reaches[tool])
  }

  proved require holds_part(work, surface)
  claim if result is some(step) {
    is_clear_if_any_is(work, reaches, chosen, tolerance, surface, step)
  }

  claim if result is some(step) {
    step.tool < reaches.size
      and chosen.has(step.tool)
      and step.removed > 0
      and step.removed == surfaces.area_between(surface, reaches[step.tool].surface)
      and parting.is_lowest_break(work, surface, reaches[step.tool].surface, step.parted_at)
  }

  claim if result is none {
    every tool in chosen { is_nowhere_above(surface, reaches[tool].surface) }
  }

  options = by_preference(reaches, chosen, parters, surface)
  var next = try options.first()
  var holder_warnings = step_warnings.find(work, reaches[next.tool], surface, tolerance)

  // Finding holder warnings is slow, so this stops at the first tool that has none.
  if not holder_warnings.is_empty() {
    clear = options[1..].first_where(other => {
      step_warnings.find(work, reaches[other.tool], surface, tolerance).is_empty()
    })

    if clear is some(other) { (next, holder_warnings) = (other, []) }
  }

  parted_at = parting.break_before_cut(work, surface, reaches[next.tool].surface)
  Step { tool: next.tool, removed: next.removed, holder_warnings, parted_at }
}

data Candidate { tool: Size, removed: Int }

// The tools that would remove something, beginning with the one that removes most. The `parters`,
// which part the bar, come after the rest, and a tie goes to the first in the rack.
fn by_preference(
  reaches: [Reach],
  chosen: [Size],
  parters: [Size],
  surface: [Int],
) -> List<Candidate> {
  proved require every tool in chosen {
    tool < reaches.size and reaches[tool].surface.size == surface.size
  }

  claim every each in result {
    chosen.has(each.tool)
      and each.removed > 0
      and each.removed == surfaces.area_between(surface, reaches[each.tool].surface)
  }

  claim every tool in chosen {
    is_nowhere_above(surface, reaches[tool].surface) or any each in result { each.tool == tool }
  }

  chosen
    .map(tool => Candidate { tool, removed: surfaces.area_above(surface, reaches[tool].surface) })
    .filter(each => each.removed > 0)
    .sorted_by(each => (parters.has(each.tool), -each.removed, each.tool))
}
