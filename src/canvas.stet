// Turns microns into the shapes of an SVG.
import markup
import ./geometry { Point, Polygon, Span }

// A window on the half section, and its size on the page in pixels.
pub data View { columns: Span, radii: Span, width: Int, height: Int }

pub fn View.x(self, z: Int) -> F64 { F64((z - @columns.start) * @width) / F64(@columns.size()) }
pub fn View.y(self, r: Int) -> F64 { F64((@radii.end - r) * @height) / F64(@radii.size()) }

// Places shapes on the page, and cuts off whatever lies outside the view.
pub fn View.frame(self, left: Int, top: Int, shapes: [Html]) -> Html {
  """
    <svg x="{left}" y="{top}" width="{@width}" height="{@height}">
    <rect width="100%" height="100%" fill="#fafaf7"/>
    {shapes}</svg>

    """
}

pub fn View.block(self, columns: Span, radius: Int, color: Str) -> Html {
  outline =
    "M{px(@x(columns.start))} {px(@y(0))}V{px(@y(radius))}H{px(@x(columns.end))}V{px(@y(0))}"
  "<path d='{outline}' fill='{color}'/>\n"
}

// Fills from the axis up to a radius for each column. It takes the highest in each half pixel, so
// the file's size doesn't depend on the part's.
pub fn View.surface(self, radii: [Int], color: Str) -> Html {
  (start, end) = (max(@columns.start, 0), min(@columns.end, radii.size))
  stride = @columns.size().ceil_div(2 * @width)
  var outline = "M{px(@x(start))} {px(@y(0))}", level = 0, column = start
  while column < end {
    next = min(column + stride, end)
    highest = radii[column..next].max() else panic("a stride isn't empty")
    if highest != level { outline.add("H{px(@x(column))}V{px(@y(highest))}") }
    (level, column) = (highest, next)
  }

  outline.add("H{px(@x(end))}V{px(@y(0))}")
  "<path d='{outline}' fill='{color}'/>\n"
}

// Fills the whole of each pixel that holds any metal between these two surfaces, in the columns
// where that's thicker than the tolerance. To scale, it might be too thin to see.
pub fn View.pixels_between(
  self,
  upper: [Int],
  lower: [Int],
  tolerance: Int,
  color: Str,
) -> List<Html> {
  require upper.size == lower.size

  var patches = List<Patch>()
  for x in 0..@width {
    start = max(@columns.start + x * @columns.size() / @width, 0)
    end = min(@columns.start + ((x + 1) * @columns.size()).ceil_div(@width), upper.size)
    var low = Int.max_value(), high = 0
    for column in start..end {
      if upper[column] - lower[column] > tolerance {
        (low, high) = (min(low, lower[column]), max(high, upper[column]))
      }
    }

    if low >= high { continue }

    (top, bottom) = (@row_under(high), @row_over(low) + 1)
    if edit patches.last() is some(last)
        and (last.right, last.top, last.bottom) == (x, top, bottom) {
      last.right += 1
    } else {
      patches.push(Patch { left: x, right: x + 1, top, bottom })
    }
  }

  patches.map(patch => patch.filled(color))
}

// Fills the one pixel that's just above (z, r).
pub fn View.pixel_at(self, z: Int, r: Int, color: Str) -> Html {
  (left, top) = (((z - @columns.start) * @width).floor_div(@columns.size()), @row_over(r))
  Patch { left, right: left + 1, top, bottom: top + 1 }.filled(color)
}

// The rows of pixels that hold what's just under a radius, and what's just over it.
fn View.row_under(self, r: Int) -> Int { ((@radii.end - r) * @height).floor_div(@radii.size()) }
fn View.row_over(self, r: Int) -> Int { ((@radii.end - r) * @height).ceil_div(@radii.size()) - 1 }

// A rectangle of whole pixels.
type Patch { left: Int, right: Int, top: Int, bottom: Int }

fn Patch.filled(self, color: Str) -> Html {
  "<path d='M{@left} {@bottom}V{@top}H{@right}V{@bottom}' fill='{color}'/>\n"
}

// Draws a polygon with its origin at (z, r).
pub fn View.polygon(self, polygon: Polygon, z: Int, r: Int, color: Str) -> Html {
  corners = polygon.corners.map(corner => "{px(@x(corner.z + z))},{px(@y(corner.r + r))}")
  "<polygon points='{corners.join(" ")}' fill='{color}' stroke='#333' stroke-width='0.5'/>\n"
}

pub fn px(pixels: F64) -> Text { pixels.to_fixed(1) }

const doubled = View {
  columns: Span { start: -1, end: 4 },
  radii: Span { start: 0, end: 5 },
  width: 10,
  height: 10,
}

test "a surface is drawn as steps, with the axis at the bottom" {
  expect doubled.surface([4, 4, 1], "red").text().contains("M2.0 10.0H2.0V2.0H6.0V8.0H8.0V10.0")
}

test "a surface is as high as the highest column in each half pixel" {
  view = View { ..doubled, columns: Span { start: 0, end: 60 } }
  var radii = List.filled(60, 1)
  radii[each(30..33)] = 4
  expect view.surface(radii, "red").text().contains("V8.0H5.0V2.0H5.5V8.0H10.0V10.0")
}

test "metal beyond the tolerance fills just the pixels that it's in" {
  view = View { ..doubled, columns: Span { start: 0, end: 60 }, radii: Span { start: 0, end: 60 } }
  var upper = List.filled(60, 21)
  for column in [11, 12, 30] { upper[column] = 22 }
  upper[31] = 37
  expect view.pixels_between(upper, List.filled(60, 20), 1, "red").map(patch => patch.text())
    == ["<path d='M1 7V6H3V7' fill='red'/>\n", "<path d='M5 7V3H6V7' fill='red'/>\n"]
}

test "a polygon is moved to its position" {
  vee = Polygon([Point { z: 0, r: 0 }, Point { z: 1, r: 2 }, Point { z: -1, r: 2 }])
  expect doubled.polygon(vee, 1, 3, "red").text().contains("4.0,4.0 6.0,0.0 2.0,0.0")
}
