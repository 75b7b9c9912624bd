// Finds the places where one surface stands above another by more than the tolerance.
import ./geometry { Length, Span }
import ./workpiece { Workpiece }

// Each stretch begins and ends with a column that's out of tolerance. Thinner metal between such
// columns joins them, so that rounding on a taper doesn't break one stretch into many.
pub fn stretches(upper: [Int], lower: [Int], tolerance: Length) -> List<Span> {
  require upper.size == lower.size
  claim every column in 0..upper.size {
    if upper[column] > lower[column] + tolerance {
      any span in result { span.start <= column < span.end }
    }
  }

  claim every span in result { is_stretch(upper, lower, tolerance, span) }

  var spans = List<Span>(), is_open = false
  for column in 0..upper.size {
    invariant if is_open {
      spans.size > 0
        and spans[spans.size - 1].end <= column
        and every at in spans[spans.size - 1].start..column { upper[at] > lower[at] }
    }

    thickness = upper[column] - lower[column]
    if thickness <= 0 { is_open = false }
    if thickness <= tolerance { continue }

    if is_open {
      spans[spans.size - 1].end = column + 1
    } else {
      spans.push(Span { start: column, end: column + 1 })
      is_open = true
    }
  }

  spans
}

pub spec fn is_stretch(upper: [Int], lower: [Int], tolerance: Int, span: Span) -> Bool {
  0 <= span.start < span.end <= min(upper.size, lower.size)
    and upper[span.start] > lower[span.start] + tolerance
    and upper[span.end - 1] > lower[span.end - 1] + tolerance
    and every column in span.start..span.end { upper[column] > lower[column] }
}

pub table Kind | label: Str {
  groove       | "groove"
  corner       | "corner"
  by_chuck     | "by the chuck"
}

// Metal that stays on the part. Its thickness is measured along the radius, where it's greatest.
pub data Leftover { kind: Kind, span: Span, thickness: Int, area: Int }

pub fn find(work: Workpiece, surface: [Int], tolerance: Length) -> List<Leftover> {
  require surface.size == work.radii.size
  claim every column, finished in work.radii {
    if surface[column] > finished + tolerance {
      any leftover in result { leftover.span.start <= column < leftover.span.end }
    }
  }

  claim every leftover in result { is_stretch(surface, work.radii, tolerance, leftover.span) }

  spans = stretches(surface, work.radii, tolerance)
  var found = List<Leftover>()
  for at, span in spans {
    invariant found.size == at and every done in 0..at { found[done].span == spans[done] }

    found.push(measure(work, surface, span))
  }

  found
}

fn measure(work: Workpiece, surface: [Int], span: Span) -> Leftover {
  var thickness = 0, area = 0
  for column in span.start..span.end {
    extra = surface[column] - work.radii[column]
    thickness = max(thickness, extra)
    area += extra
  }

  Leftover { kind: kind_of(work, span), span, thickness, area }
}

// A groove has the part rising on both sides of it.
fn kind_of(work: Workpiece, span: Span) -> Kind {
  if span.start == 0 { return :by_chuck }

  floor = work.radii[span.start..span.end].min() else panic("a stretch isn't empty")
  if work.keep_out(span.start - 1) > floor and work.keep_out(span.end) > floor {
    :groove
  } else {
    :corner
  }
}

// Leftovers are lettered A to Z, then AA and so on, so that they aren't taken for steps.
pub fn letters(index: Size) -> Text {
  last = "{Char(u8(index % 26) + 'A')}"
  if index < 26 { last } else { letters(index / 26 - 1) + last }
}
