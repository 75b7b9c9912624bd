// Finds where along the bar one step cuts.
import ./geometry { Length, Span }
import ./stretches
import ./workpiece { Workpiece }

// `lowest` is the lowest radius that the step leaves in the span, and `area` is what it removes.
pub data Cut { span: Span, lowest: Int, area: Int }

// These are the cuts of a step that takes the surface `before` down to `after`, in order. They're
// just the whole runs of columns that it cuts in which some metal was beyond the tolerance.
pub spec fn are_listed(
  work: Workpiece,
  before: [Int],
  after: [Int],
  tolerance: Int,
  cuts: [Cut],
) -> Bool {
  before.size == work.radii.size
    and after.size == work.radii.size
    and (every cut in cuts {
      is_whole_run(before, after, cut.span)
        and is_measured(before, after, cut)
        and has_metal_to_remove(work, before, cut.span, tolerance)
    })
    and (every column, finished in work.radii {
      if before[column] > max(after[column], finished + tolerance) {
        any cut in cuts { cut.span.start <= column < cut.span.end }
      }
    })
    and every at in 1..cuts.size { cuts[at - 1].span.end < cuts[at].span.start }
}

spec fn is_whole_run(before: [Int], after: [Int], span: Span) -> Bool {
  0 <= span.start < span.end <= min(before.size, after.size)
    and (every column in span.start..span.end { before[column] > after[column] })
    and (span.start == 0 or before[span.start - 1] <= after[span.start - 1])
    and (span.end == min(before.size, after.size) or before[span.end] <= after[span.end])
}

spec fn has_metal_to_remove(work: Workpiece, before: [Int], span: Span, tolerance: Int) -> Bool {
  any column in span.start..span.end { before[column] > work.radii[column] + tolerance }
}

spec fn is_measured(before: [Int], after: [Int], cut: Cut) -> Bool {
  (start, end) = (cut.span.start, cut.span.end)
  (every column in start..end { cut.lowest <= after[column] })
    and (any column in start..end { cut.lowest == after[column] })
    and cut.area == before[start..end].sum() - after[start..end].sum()
}

pub fn find(work: Workpiece, before: [Int], after: [Int], tolerance: Length) -> List<Cut> {
  require before.size == work.radii.size, after.size == work.radii.size
  claim are_listed(work, before, after, tolerance, result)

  runs = stretches.find(before, after, 0)
  proof are_in_order(runs, runs.size)
  prove every span in runs { is_whole_run(before, after, span) }

  var found = List<Cut>()
  for done, span in runs {
    invariant every run in runs[..done] {
      not has_metal_to_remove(work, before, run, tolerance) or any cut in found { cut.span == run }
    }

    invariant found.is_empty()
      or every later in done..runs.size { found[found.size - 1].span.end < runs[later].start }

    if is_beyond_tolerance(work, before, span, tolerance) {
      found.push(measure(before, after, span))
    }
  }

  found
}

fn is_beyond_tolerance(work: Workpiece, before: [Int], span: Span, tolerance: Length) -> Bool {
  proved require 0 <= span.start < span.end <= min(before.size, work.radii.size)
  claim result == has_metal_to_remove(work, before, span, tolerance)

  for column in span.start..span.end {
    if before[column] > work.radii[column] + tolerance { return true }
  }

  false
}

fn measure(before: [Int], after: [Int], span: Span) -> Cut {
  proved require 0 <= span.start < span.end <= min(before.size, after.size)
  claim result.span == span and is_measured(before, after, result)

  left = after[span.start..span.end]
  lowest = left.min() else panic("a cut isn't empty")
  Cut { span, lowest, area: before[span.start..span.end].sum() - left.sum() }
}

// Each of the first `count` runs ends before the next begins, and so before every later one.
proof fn are_in_order(runs: [Span], count: Int) {
  require 0 <= count <= runs.size
  require every run in runs { run.start < run.end }
  require every at in 1..runs.size { runs[at - 1].end < runs[at].start }
  claim every at in 0..count {
    every earlier in 0..at { runs[earlier].end < runs[at].start }
  }

  if count > 0 { are_in_order(runs, count - 1) }
}
