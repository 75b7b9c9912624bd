// Finds the places where one surface stands above another by more than the tolerance.
import ./geometry { Length, Span }
import ./workpiece { Workpiece }

// Each stretch begins and ends with a column that's out of tolerance. Thinner metal between such
// columns joins them, so that rounding on a taper doesn't break one stretch into many.
pub fn stretches(upper: [Int], lower: [Int], tolerance: Length) -> List<Span> {
  require upper.size == lower.size
  claim every column in 0..upper.size {
    if upper[column] > lower[column] + tolerance {
      any span in result { span.start <= column < span.end }
    }
  }

  claim every span in result { is_stretch(upper, lower, tolerance, span) }
  claim every at in 1..result.size { are_apart(upper, lower, result[at - 1], result[at]) }

  var spans = List<Span>(), is_open = false
  for column in 0..upper.size {
    invariant if is_open {
      spans.size > 0
        and spans[spans.size - 1].end <= column
        and every at in spans[spans.size - 1].start..column { upper[at] > lower[at] }
    }

    invariant if not is_open and spans.size > 0 {
      any at in spans[spans.size - 1].end..column { upper[at] <= lower[at] }
    }

    thickness = upper[column] - lower[column]
    if thickness <= 0 { is_open = false }
    if thickness <= tolerance { continue }

    if is_open {
      spans[spans.size - 1].end = column + 1
    } else {
      spans.push(Span { start: column, end: column + 1 })
      is_open = true
    }
  }

  spans
}

pub spec fn is_stretch(upper: [Int], lower: [Int], tolerance: Int, span: Span) -> Bool {
  0 <= span.start < span.end <= min(upper.size, lower.size)
    and upper[span.start] > lower[span.start] + tolerance
    and upper[span.end - 1] > lower[span.end - 1] + tolerance
    and every column in span.start..span.end { upper[column] > lower[column] }
}

// The second comes after the first, with a bare column between them.
pub spec fn are_apart(upper: [Int], lower: [Int], first: Span, second: Span) -> Bool {
  any column in first.end..second.start { upper[column] <= lower[column] }
}

pub table Kind | label: Str {
  groove       | "groove"
  corner       | "corner"
  by_chuck     | "by the chuck"
}

// Metal that stays on the part. Its thickness is measured along the radius, where it's greatest.
pub data Leftover { kind: Kind, span: Span, thickness: Int, area: Int }

// The thickness and the area are those of the metal that's over the part in the leftover's columns.
pub spec fn is_measured(work: Workpiece, surface: [Int], leftover: Leftover) -> Bool {
  (start, end) = (leftover.span.start, leftover.span.end)
  (every column in start..end { surface[column] - work.radii[column] <= leftover.thickness })
    and (any column in start..end { surface[column] - work.radii[column] == leftover.thickness })
    and leftover.area == surface[start..end].sum() - work.radii[start..end].sum()
}

pub fn find(work: Workpiece, surface: [Int], tolerance: Length) -> List<Leftover> {
  require surface.size == work.radii.size
  claim every column, finished in work.radii {
    if surface[column] > finished + tolerance {
      any leftover in result { leftover.span.start <= column < leftover.span.end }
    }
  }

  claim every leftover in result {
    is_stretch(surface, work.radii, tolerance, leftover.span)
      and is_measured(work, surface, leftover)
  }

  claim every at in 1..result.size {
    are_apart(surface, work.radii, result[at - 1].span, result[at].span)
  }

  spans = stretches(surface, work.radii, tolerance)
  var found = List<Leftover>()
  for span in spans { found.push(measure(work, surface, span)) }

  found
}

fn measure(work: Workpiece, surface: [Int], span: Span) -> Leftover {
  proved require 0 <= span.start < span.end <= min(surface.size, work.radii.size)
  proved require surface[span.start] > work.radii[span.start]
  claim result.span == span and is_measured(work, surface, result)

  var thickness = 0, area = 0
  for column in span.start..span.end {
    invariant area == surface[span.start..column].sum() - work.radii[span.start..column].sum()
    invariant (column == span.start and thickness == 0)
      or any at in span.start..column { surface[at] - work.radii[at] == thickness }

    extra = surface[column] - work.radii[column]
    thickness = max(thickness, extra)
    area += extra
  }

  Leftover { kind: kind_of(work, span), span, thickness, area }
}

// A groove has the part rising on both sides of it.
fn kind_of(work: Workpiece, span: Span) -> Kind {
  if span.start == 0 { return :by_chuck }

  floor = work.radii[span.start..span.end].min() else panic("a stretch isn't empty")
  if work.radius_at(span.start - 1) > floor and work.radius_at(span.end) > floor {
    :groove
  } else {
    :corner
  }
}

// Leftovers are lettered A to Z, then AA and so on, so that they aren't taken for steps.
pub fn letters(index: Size) -> Text {
  last = "{Char(u8(index % 26) + 'A')}"
  if index < 26 { last } else { letters(index / 26 - 1) + last }
}
