// Draws the metal that remains in characters, for a terminal.
import ./geometry { Span }
import ./leftovers { letters }
import ./survey { Survey }
import ./units { mm }

// Rows are limited so that a long shaft still has a shape, and a thin disc fits on a screen.
const min_rows = 8
const max_rows = 20

table Cell | symbol: Str {
  part     | "█"
  uncut    | "▒"
  removed  | "·"
}

// The half section, with the chuck to its left and the axis below, `width` characters across.
pub fn draw(survey: Survey, width: Size = 76) -> Text {
  stock = survey.work.stock

  // A character is about twice as tall as it's wide.
  rows = (stock.radius * width / (2 * stock.length)).clamp(min_rows, max_rows)
  var out = "What remains:  █ part  ▒ out of reach  · removed\n"
  for row in reverse 0..rows {
    radii = share(stock.radius, row, rows)
    cells = List.filled_by(width, at => cell(survey, share(stock.length, at, width), radii).symbol)
    out.add("  {cells.join("")}\n")
  }

  if not survey.leftovers.is_empty() { out.add("  {labels(survey, width)}\n") }
  out.add("  chuck{"{mm(stock.length)} mm".pad_start(width - "chuck".size)}\n")
  out
}

// One of `count` shares of `0..total`, which is at least a micron wide.
fn share(total: Int, index: Int, count: Int) -> Span {
  start = total * index / count
  Span { start, end: max(total * (index + 1) / count, start + 1) }
}

// Metal that's out of reach marks its cell however small it is, since that's what a reader is
// after.
fn cell(survey: Survey, columns: Span, radii: Span) -> Cell {
  for column in columns.start..columns.end {
    (finished, left) = (survey.work.radii[column], survey.plan.surface[column])
    if left > finished + survey.tolerance and finished < radii.end and left > radii.start {
      return :uncut
    }
  }

  middle = (columns.start + columns.end) / 2
  if 2 * survey.plan.surface[middle] >= radii.start + radii.end { :part } else { :removed }
}

// Puts each leftover's letter under it, unless the one before is in the way.
fn labels(survey: Survey, width: Size) -> Text {
  var line = ""
  for index, leftover in survey.leftovers {
    at = (leftover.span.start + leftover.span.end) * width / (2 * survey.work.stock.length)
    if line.is_empty() or at > line.size { line = line.pad_end(at) + letters(index) }
  }

  line
}
