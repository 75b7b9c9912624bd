// Finds the places where metal is left on the part, beyond the tolerance.
import ./geometry { Length, Span }
import ./stretches { are_apart, is_stretch }
import ./workpiece { Workpiece }

pub table Kind | label: Str {
  groove       | "groove"
  corner       | "corner"
  by_chuck     | "by the chuck"
}

// Metal that stays on the part. Its thickness is measured along the radius, where it's greatest.
pub data Leftover { kind: Kind, span: Span, thickness: Int, area: Int }

// The thickness and the area are those of the metal that's over the part in the leftover's columns.
pub spec fn is_measured(work: Workpiece, surface: [Int], leftover: Leftover) -> Bool {
  (start, end) = (leftover.span.start, leftover.span.end)
  (every column in start..end { surface[column] - work.radii[column] <= leftover.thickness })
    and (any column in start..end { surface[column] - work.radii[column] == leftover.thickness })
    and leftover.area == surface[start..end].sum() - work.radii[start..end].sum()
}

pub fn find(work: Workpiece, surface: [Int], tolerance: Length) -> List<Leftover> {
  require surface.size == work.radii.size
  claim every column, finished in work.radii {
    if surface[column] > finished + tolerance {
      any leftover in result { leftover.span.start <= column < leftover.span.end }
    }
  }

  claim every leftover in result {
    is_stretch(surface, work.radii, tolerance, leftover.span)
      and is_measured(work, surface, leftover)
  }

  claim every at in 1..result.size {
    are_apart(surface, work.radii, result[at - 1].span, result[at].span)
  }

  spans = stretches.find(surface, work.radii, tolerance)
  var found = List<Leftover>()
  for span in spans { found.push(measure(work, surface, span)) }

  found
}

fn measure(work: Workpiece, surface: [Int], span: Span) -> Leftover {
  proved require 0 <= span.start < span.end <= min(surface.size, work.radii.size)
  proved require surface[span.start] > work.radii[span.start]
  claim result.span == span and is_measured(work, surface, result)

  var thickness = 0, area = 0
  for column in span.start..span.end {
    invariant area == surface[span.start..column].sum() - work.radii[span.start..column].sum()
    invariant (column == span.start and thickness == 0)
      or any at in span.start..column { surface[at] - work.radii[at] == thickness }

    extra = surface[column] - work.radii[column]
    thickness = max(thickness, extra)
    area += extra
  }

  Leftover { kind: kind_of(work, span), span, thickness, area }
}

// A groove has the part rising on both sides of it.
fn kind_of(work: Workpiece, span: Span) -> Kind {
  if span.start == 0 { return :by_chuck }

  floor = work.radii[span.start..span.end].min() else panic("a stretch isn't empty")
  if work.radius_at(span.start - 1) > floor and work.radius_at(span.end) > floor {
    :groove
  } else {
    :corner
  }
}

// Leftovers are lettered A to Z, then AA and so on, so that they aren't taken for steps.
pub fn letters(index: Size) -> Text {
  last = "{Char(u8(index % 26) + 'A')}"
  if index < 26 { last } else { letters(index / 26 - 1) + last }
}
