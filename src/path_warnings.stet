// The warnings of `--path`, which are about its rows. A row can go deeper than its cut needs, and
// `--every` leaves more metal than the report counts on. So a tool whose step has no warning in the
// report (step_warnings.stet) can still put its holder into stock.
import parallel
import ./geometry { Length, Span }
import ./holders { misses_stock }
import ./stations { Spacing }
import ./stretches
import ./surfaces
import ./survey { Survey }
import ./tools { Reach, Tool, fits_path, holds_part }
import ./workpiece { Workpiece }

part proofs/path_warnings

// At each z in the span, the tool would have to come out by more than the tolerance for its holder
// to clear uncut stock. `depth` is the most that it would have to.
pub data PathWarning { span: Span, depth: Int }

// These are just the unbroken runs of positions on the path where the tool would have to come out
// by more than the tolerance for its holder to clear `metal`, in order, with their greatest depths.
spec fn are_listed(
  work: Workpiece,
  tool: Tool,
  path: [Int],
  metal: [Int],
  tolerance: Int,
  found: [PathWarning],
) -> Bool {
  first = tool.positions(work).start
  metal.size == work.radii.size
    and (every at, r in path {
      misses_stock(work, tool, metal, first + at, r + tolerance)
        != any each in found { each.span.start <= first + at < each.span.end }
    })
    and (every each in found { is_measured(work, tool, path, metal, each) })
    and every at in 1..found.size { found[at - 1].span.end < found[at].span.start }
}

spec fn is_measured(
  work: Workpiece,
  tool: Tool,
  path: [Int],
  metal: [Int],
  found: PathWarning,
) -> Bool {
  first = tool.positions(work).start
  (start, end) = (found.span.start - first, found.span.end - first)
  0 <= start < end <= path.size
    and (every at in start..end {
      misses_stock(work, tool, metal, first + at, path[at] + found.depth)
    })
    and any at in start..end {
      not misses_stock(work, tool, metal, first + at, path[at] + found.depth - 1)
    }
}

// `path` is what the tool at `index` in the rack follows at this spacing.
pub fn find(
  work: Workpiece,
  rack: [Tool],
  tolerance: Length,
  index: Size,
  spacing: Spacing,
  path: [Int],
) -> List<PathWarning> {
  proved require index < rack.size, path == stations.held_path(work, rack[index], spacing)

  spec own = rack[index].surface_after(work, path)
  claim if Survey(work, rack, tolerance) returns survey {
    if metal_left(survey, index, spacing, own) returns left {
      are_listed(work, rack[index], path, left, tolerance, result)
    }
  }

  reach = Reach { tool: rack[index], path, surface: rack[index].surface_after(work, path) }

  // Earlier steps only take metal away, so a path that's clear by itself needs no survey.
  if with_metal(work, reach, reach.surface, tolerance).is_empty() {
    proof stays_clear(work, reach, tolerance)
    return []
  }

  metal = metal_left(Survey(work, rack, tolerance), index, spacing, reach.surface)
  with_metal(work, reach, metal, tolerance)
}

// What's left once the steps before this tool's, and then the tool, have each run their own rows.
// It leaves `own` of fresh stock, which is where it starts from if it has no step.
fn metal_left(survey: Survey, index: Size, spacing: Spacing, own: [Int]) -> List<Int> {
  proved require holds_part(survey.work, own)

  spec count = survey.plan.steps.find_where(step => step.tool == index) else 0
  claim holds_part(survey.work, result)
  claim every column, left in result {
    left <= own[column] and every step in survey.plan.steps[..count] {
      left <= stations.held_surface(survey.work, survey.reaches[step.tool], spacing)[column]
    }
  }

  claim every column, left in result {
    left == own[column] or any step in survey.plan.steps[..count] {
      left == stations.held_surface(survey.work, survey.reaches[step.tool], spacing)[column]
    }
  }

  (work, steps) = (survey.work, survey.plan.steps)
  earlier = steps[..steps.find_where(step => step.tool == index) else 0]
  left_by_each =
    parallel.map(earlier, step => stations.held_surface(work, survey.reaches[step.tool], spacing))
  var metal = copy own
  for done, surface in left_by_each {
    invariant holds_part(work, metal)
    invariant every column, left in metal {
      left <= own[column]
        and (every at in 0..done { left <= left_by_each[at][column] })
        and (left == own[column] or any at in 0..done { left == left_by_each[at][column] })
    }

    surfaces.cut(edit metal, surface)
  }

  metal
}

fn with_metal(work: Workpiece, reach: Reach, metal: [Int], tolerance: Length) -> List<PathWarning> {
  proved require holds_part(work, metal), fits_path(work, reach)
  claim are_listed(work, reach.tool, reach.path, metal, tolerance, result)

  raised = holders.raised_path(work, reach, metal)
  depths = List.filled_by(raised.size, at => raised[at] - reach.path[at])
  first = reach.tool.positions(work).start
  runs = stretches.runs_above(depths, tolerance)
  found = runs.map(run => PathWarning {
    span: Span { start: first + run.start, end: first + run.end },
    depth: depths[run.start..run.end].max() else panic("a run isn't empty"),
  })

  proof depths_are_exact(work, reach, metal, raised, depths, tolerance)
  prove every each in found { is_measured(work, reach.tool, reach.path, metal, each) } by {
    depths_are_exact(work, reach, metal, raised, depths, each.depth)
    depths_are_exact(work, reach, metal, raised, depths, each.depth - 1)
  }

  prove every at in 0..depths.size {
    (depths[at] > tolerance) == any each in found { each.span.start <= first + at < each.span.end }
  }

  found
}

pub fn PathWarning.message(self) -> Text {
  place = "from z {@span.start} to {@span.end - 1}"
  "{place}, the holder is up to {@depth} microns into uncut stock"
}
