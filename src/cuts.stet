// Finds where along the bar one step cuts.
import ./geometry { Length, Span }
import ./leftovers
import ./workpiece { Workpiece }

// `lowest` is the lowest radius that the step leaves in the span, and `area` is what it removes.
pub data Cut { span: Span, lowest: Int, area: Int }

// These are the cuts of a step that takes the surface `before` down to `after`, in order. They're
// just the whole runs of columns that it cuts in which some metal was beyond the tolerance.
pub spec fn are_listed(
  work: Workpiece,
  before: [Int],
  after: [Int],
  tolerance: Int,
  cuts: [Cut],
) -> Bool {
  before.size == work.radii.size
    and after.size == work.radii.size
    and (every cut in cuts {
      is_whole_run(before, after, cut.span)
        and is_measured(before, after, cut)
        and any column in cut.span.start..cut.span.end {
          before[column] > work.radii[column] + tolerance
        }
    })
    and (every column, finished in work.radii {
      if before[column] > max(after[column], finished + tolerance) {
        any cut in cuts { cut.span.start <= column < cut.span.end }
      }
    })
    and every at in 1..cuts.size { cuts[at - 1].span.end < cuts[at].span.start }
}

spec fn is_whole_run(before: [Int], after: [Int], span: Span) -> Bool {
  0 <= span.start < span.end <= min(before.size, after.size)
    and (every column in span.start..span.end { before[column] > after[column] })
    and (span.start == 0 or before[span.start - 1] <= after[span.start - 1])
    and (span.end == min(before.size, after.size) or before[span.end] <= after[span.end])
}

spec fn is_measured(before: [Int], after: [Int], cut: Cut) -> Bool {
  (start, end) = (cut.span.start, cut.span.end)
  (every column in start..end { cut.lowest <= after[column] })
    and (any column in start..end { cut.lowest == after[column] })
    and cut.area == before[start..end].sum() - after[start..end].sum()
}

pub fn find(work: Workpiece, before: [Int], after: [Int], tolerance: Length) -> List<Cut> {
  require before.size == work.radii.size, after.size == work.radii.size
  claim are_listed(work, before, after, tolerance, result)

  var found = List<Cut>()
  for span in leftovers.stretches(before, after, 0) {
    if is_beyond_tolerance(work, before, span, tolerance) {
      found.push(measure(before, after, span))
    }
  }

  found
}

fn is_beyond_tolerance(work: Workpiece, before: [Int], span: Span, tolerance: Length) -> Bool {
  for column in span.start..span.end {
    if before[column] > work.radii[column] + tolerance { return true }
  }

  false
}

fn measure(before: [Int], after: [Int], span: Span) -> Cut {
  left = after[span.start..span.end]
  lowest = left.min() else panic("a cut isn't empty")
  Cut { span, lowest, area: before[span.start..span.end].sum() - left.sum() }
}
