// The warnings of `--path`, which are about its rows. A row can go deeper than its cut needs, and
// `--every` leaves more metal than the report counts on. So a tool whose step has no warning in the
// report (step_warnings.stet) can still put its holder into stock.
import parallel
import ./geometry { Length, Span }
import ./holders { misses_stock }
import ./input { Job }
import ./plan { Step }
import ./stations { Spacing }
import ./stretches
import ./surfaces
import ./survey { Survey }
import ./tools { Reach, Tool, fits_path, holds_part }
import ./workpiece { Workpiece }

part proofs/path_warnings

// At each z in the span, the tool would have to come out by more than the tolerance for its holder
// to clear uncut stock. `depth` is the most that it would have to.
pub data PathWarning { span: Span, depth: Int }

// These are just the unbroken runs of positions on the path where the tool would have to come out
// by more than the tolerance for its holder to clear `metal`, in order, with their greatest depths.
spec fn are_listed(
  work: Workpiece,
  tool: Tool,
  path: [Int],
  metal: [Int],
  tolerance: Int,
  found: [PathWarning],
) -> Bool {
  first = tool.positions(work).start
  metal.size == work.radii.size
    and (every at, r in path {
      misses_stock(work, tool, metal, first + at, r + tolerance)
        != any each in found { each.span.start <= first + at < each.span.end }
    })
    and (every each in found { is_measured(work, tool, path, metal, each) })
    and every at in 1..found.size { found[at - 1].span.end < found[at].span.start }
}

spec fn is_measured(
  work: Workpiece,
  tool: Tool,
  path: [Int],
  metal: [Int],
  found: PathWarning,
) -> Bool {
  first = tool.positions(work).start
  (start, end) = (found.span.start - first, found.span.end - first)
  0 <= start < end <= path.size
    and (every at in start..end {
      misses_stock(work, tool, metal, first + at, path[at] + found.depth)
    })
    and any at in start..end {
      not misses_stock(work, tool, metal, first + at, path[at] + found.depth - 1)
    }
}

// A tool's r at each z from `first_z` on, and the warnings that go with it.
pub data CheckedPath { first_z: Int, path: List<Int>, warnings: List<PathWarning> }

// Works out the path that the tool at `index` in the rack follows at this spacing, and checks it.
pub fn checked_path(job: Job, rack: [Tool], index: Size, spacing: Spacing) -> CheckedPath {
  proved require index < rack.size

  spec own = stations.held_reach(job.work, rack[index], spacing)
  claim result.first_z == rack[index].positions(job.work).start and result.path == own.path
  claim if Survey(job.work, rack, job.tolerance) returns survey {
    if metal_left(survey, index, spacing, own.surface) returns left {
      are_listed(job.work, rack[index], result.path, left, job.tolerance, result.warnings)
    }
  }

  (work, tolerance) = (job.work, job.tolerance)
  reach = stations.held_reach(work, rack[index], spacing)

  // Earlier steps only take metal away, so a path that's clear by itself needs no survey.
  var warnings = runs_in_stock(work, reach, reach.surface, tolerance)
  if warnings.is_empty() {
    proof stays_clear(work, reach, tolerance)
  } else {
    metal = metal_left(Survey(work, rack, tolerance), index, spacing, reach.surface)
    warnings = runs_in_stock(work, reach, metal, tolerance)
  }

  CheckedPath { first_z: rack[index].positions(work).start, path: take reach.path, warnings }
}

// The step at `at` comes before the tool's own. None does if the tool has no step.
spec fn comes_before(steps: [Step], at: Int, tool: Int) -> Bool {
  (any step in steps { step.tool == tool })
    and every other, step in steps { other > at or step.tool != tool }
}

// The metal that can be in the holder's way. That's what is left once each earlier step, and then
// the tool itself, has run its rows. `own` is what the tool's rows leave of fresh stock.
fn metal_left(survey: Survey, index: Size, spacing: Spacing, own: [Int]) -> List<Int> {
  proved require holds_part(survey.work, own)

  spec steps = survey.plan.steps
  claim holds_part(survey.work, result)
  claim every column, left in result {
    left <= own[column] and every at, step in steps {
      if comes_before(steps, at, index) {
        left <= stations.held_surface(survey.work, survey.reaches[step.tool], spacing)[column]
      }
    }
  }

  claim every column, left in result {
    left == own[column] or any at, step in steps {
      comes_before(steps, at, index)
        and left == stations.held_surface(survey.work, survey.reaches[step.tool], spacing)[column]
    }
  }

  // A tool with no step starts from fresh stock.
  place = survey.plan.steps.find_where(step => step.tool == index) else return own
  left_by_each = parallel.map(survey.plan.steps[..place], step => {
    stations.held_surface(survey.work, survey.reaches[step.tool], spacing)
  })

  var metal = copy own
  for done, surface in left_by_each {
    invariant every column, left in metal {
      left <= own[column]
        and (every at in 0..done { left <= left_by_each[at][column] })
        and (left == own[column] or any at in 0..done { left == left_by_each[at][column] })
    }

    surfaces.cut(edit metal, surface)
  }

  metal
}

// The runs of positions on the reach's path where its holder is in `metal`, beyond the tolerance.
fn runs_in_stock(
  work: Workpiece,
  reach: Reach,
  metal: [Int],
  tolerance: Length,
) -> List<PathWarning> {
  proved require holds_part(work, metal), fits_path(work, reach)
  claim are_listed(work, reach.tool, reach.path, metal, tolerance, result)

  raised = holders.raised_path(work, reach, metal)
  depths = List.filled_by(raised.size, at => raised[at] - reach.path[at])
  first = reach.tool.positions(work).start
  runs = stretches.runs_above(depths, tolerance)
  found = runs.map(run => PathWarning {
    span: Span { start: first + run.start, end: first + run.end },
    depth: depths[run.start..run.end].max() else panic("a run isn't empty"),
  })

  proof depths_are_exact(work, reach, metal, raised, depths, tolerance)
  prove every each in found { is_measured(work, reach.tool, reach.path, metal, each) } by {
    // Coming out by the depth is enough, and a micron less isn't.
    depths_are_exact(work, reach, metal, raised, depths, each.depth)
    depths_are_exact(work, reach, metal, raised, depths, each.depth - 1)
  }

  found
}

pub fn PathWarning.message(self) -> Text {
  place = "from z {@span.start} to {@span.end - 1}"
  "{place}, the holder is up to {@depth} microns into uncut stock"
}
