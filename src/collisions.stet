// Checks the rows of `--path`. A row can go deeper than its cut needs, and `--every` leaves more
// metal than the report counts on, so a step with no warning can still put its holder into stock.
import parallel
import ./geometry { Length, Span }
import ./leftovers
import ./plan
import ./rubbing
import ./stations { Spacing }
import ./survey { Survey }
import ./tools { Reach, Tool }
import ./workpiece { Workpiece }

// At each z in the span, the tool would have to come out by more than the tolerance for its holder
// to clear uncut stock. `depth` is the most that it would have to.
pub data Collision { span: Span, depth: Int }

// `path` is what the tool at `index` in the rack follows at this spacing.
pub fn find(
  work: Workpiece,
  rack: [Tool],
  tolerance: Length,
  index: Size,
  spacing: Spacing,
  path: [Int],
) -> List<Collision> {
  reach = Reach { tool: rack[index], path, surface: rack[index].surface_after(work, path) }

  // Earlier steps only take metal away, so a path that's clear by itself needs no survey.
  if with_metal(work, reach, reach.surface, tolerance).is_empty() { return [] }

  var metal = metal_before(Survey(work, rack, tolerance), index, spacing)
  plan.cut(edit metal, reach.surface)
  with_metal(work, reach, metal, tolerance)
}

// What's left once the steps before this tool's have each run their own rows. A tool with no step
// starts from fresh stock.
fn metal_before(survey: Survey, index: Size, spacing: Spacing) -> List<Int> {
  (work, steps) = (survey.work, survey.plan.steps)
  earlier = steps[..steps.find_where(step => step.tool == index) else 0]
  surfaces =
    parallel.map(earlier, step => stations.held_surface(work, survey.reaches[step.tool], spacing))
  var metal = List.filled(work.stock.length, Int(work.stock.radius))
  for surface in surfaces { plan.cut(edit metal, surface) }

  metal
}

fn with_metal(work: Workpiece, reach: Reach, metal: [Int], tolerance: Length) -> List<Collision> {
  raised = rubbing.path_over(work, reach, metal)
  depths = List.filled_by(raised.size, at => raised[at] - reach.path[at])
  first = reach.tool.positions(work).start
  leftovers.stretches(depths, List.filled(depths.size, Int(tolerance)), 0).map(run => Collision {
    span: Span { start: first + run.start, end: first + run.end },
    depth: depths[run.start..run.end].max() else panic("a run isn't empty"),
  })
}

pub fn Collision.warning(self) -> Text {
  place = "from z {@span.start} to {@span.end - 1}"
  "{place}, the holder is up to {@depth} microns into uncut stock"
}
