// Finds the stretches of the bar where one list of heights stands above another. Leftovers, cuts
// and both kinds of warning about a holder are all found this way.
import ./geometry { Length, Span }

// Each stretch begins and ends with a column that's out of tolerance. Thinner metal between such
// columns joins them, so that rounding on a taper doesn't break one stretch into many.
pub fn find(upper: [Int], lower: [Int], tolerance: Length) -> List<Span> {
  require upper.size == lower.size
  claim every column in 0..upper.size {
    if upper[column] > lower[column] + tolerance {
      any span in result { span.start <= column < span.end }
    }
  }

  claim every span in result { is_stretch(upper, lower, tolerance, span) }
  claim every at in 1..result.size { are_apart(upper, lower, result[at - 1], result[at]) }

  var spans = List<Span>(), is_open = false
  for column in 0..upper.size {
    invariant if is_open {
      spans.size > 0
        and spans[spans.size - 1].end <= column
        and every at in spans[spans.size - 1].start..column { upper[at] > lower[at] }
    }

    invariant if not is_open and spans.size > 0 {
      any at in spans[spans.size - 1].end..column { upper[at] <= lower[at] }
    }

    thickness = upper[column] - lower[column]
    if thickness <= 0 { is_open = false }
    if thickness <= tolerance { continue }

    if is_open {
      spans[spans.size - 1].end = column + 1
    } else {
      spans.push(Span { start: column, end: column + 1 })
      is_open = true
    }
  }

  spans
}

pub spec fn is_stretch(upper: [Int], lower: [Int], tolerance: Int, span: Span) -> Bool {
  0 <= span.start < span.end <= min(upper.size, lower.size)
    and upper[span.start] > lower[span.start] + tolerance
    and upper[span.end - 1] > lower[span.end - 1] + tolerance
    and every column in span.start..span.end { upper[column] > lower[column] }
}

// The second comes after the first, with a bare column between them.
pub spec fn are_apart(upper: [Int], lower: [Int], first: Span, second: Span) -> Bool {
  any column in first.end..second.start { upper[column] <= lower[column] }
}

// The unbroken runs of values that are above the limit.
pub fn runs_above(values: [Int], limit: Int) -> List<Span> {
  claim every at, value in values {
    (value > limit) == any run in result { run.start <= at < run.end }
  }

  claim every run in result { 0 <= run.start < run.end <= values.size }
  claim every at in 1..result.size { result[at - 1].end < result[at].start }

  // The limit is the lower list and not the tolerance, so that values under it can't join two runs.
  find(values, List.filled(values.size, limit), 0)
}
