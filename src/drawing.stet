// Draws a survey as an SVG: the metal that remains, close-ups of it, and each tool by itself.
import colors
import markup
import ./canvas { View, px }
import ./geometry { Span }
import ./leftovers { Leftover, letters }
import ./surfaces
import ./survey { Survey }
import ./tools { Reach }
import ./units { mm, square_mm }
import ./workpiece { Workpiece }

const page_width = 1000
const margin = 20
const inner_width = page_width - 2 * margin

const part_color = "#8d99a6"
const uncut_color = "#d7263d"
const chuck_color = "#3d4450"
const step_colors: List<Text> = ["#d6e6f5", "#f7d774", "#8fd3a8", "#c3a6e8", "#7fd0dc", "#d9b38c"]

// The page so far, and how far down it reaches.
type Page { shapes: List<Html> = [], bottom: Int = 0 }

pub fn svg(survey: Survey) -> Text {
  var page = Page {}
  page.add_overview(survey)
  page.add_close_ups(survey)
  page.add_tools(survey)

  size = "0 0 {page_width} {page.bottom + margin}"
  document: Html = """
    <svg xmlns="http://www.w3.org/2000/svg" viewBox="{size}" font-family="sans-serif" font-size="13">
    <rect width="100%" height="100%" fill="white"/>
    {page.shapes}</svg>

    """

  document.xml()
}

fn Page.add_overview(edit self, survey: Survey) {
  work = survey.work
  view = whole_view(work, inner_width, work.stock.radius / 6)
  @add_heading("What remains")

  // Each step's color goes on the surface before it, and later ones cover all but what it removes.
  var shapes = chuck(view, work), surface = work.stock.fresh_surface()
  for at, step in survey.plan.steps {
    shapes.push(view.surface(surface, step_color(at)))
    surfaces.cut(edit surface, survey.reaches[step.tool].surface)
  }

  shapes.append(lettered_metal(view, survey))
  @shapes.push(view.frame(margin, @bottom, shapes))
  @bottom += view.height + 18
  @add_text(
    margin,
    @bottom,
    "The half section of a bar {mm(work.stock.length)} mm long, with a radius of {mm(work.stock.radius)} mm.",
  )

  @add_key(part_color, "finished part", work.radii.sum())
  @add_key(uncut_color, "uncut", survey.remaining_area() - work.radii.sum())
  for at, step in survey.plan.steps {
    @add_key(step_color(at), "step {at + 1}, {survey.reaches[step.tool].tool.name}", step.removed)
  }
}

// Past the listed colors come darker ones in three shades. Their hues skip the reds of uncut metal,
// and each is about 0.62 of the range from the last, which keeps them far apart.
fn step_color(step: Size) -> Text {
  if step < step_colors.size { return step_colors[step] }

  lightness = 0.52 + 0.1 * F64(step % 3)
  hue = F64(80 + step * 149 % 240).to_radians()
  "{colors.oklab(lightness, 0.11 * hue.cos(), 0.11 * hue.sin())}"
}

fn Page.add_close_ups(edit self, survey: Survey) {
  if survey.leftovers.is_empty() { return }

  @add_heading("Out of every tool's reach")
  @add_grid(survey.leftovers.size, 4, (index, width) => {
    leftover = survey.leftovers[index]
    view = close_view(survey, leftover.span, width)
    caption = "{letters(index)}: at z {mm(leftover.span.start)}, {mm(leftover.thickness)} mm thick"
    shapes = chuck(view, survey.work) + metal(view, survey, survey.plan.surface)
    Panel { view, shapes, caption }
  })
}

fn Page.add_tools(edit self, survey: Survey) {
  if survey.reaches.is_empty() { return }

  work = survey.work
  @add_heading("Each tool by itself, at one of its deepest safe positions")
  @add_grid(survey.reaches.size, 2, (index, width) => {
    reach = survey.reaches[index]
    view = whole_view(work, width, work.stock.radius)
    var shapes = chuck(view, work)
    shapes.push(
      view.block(Span { start: 0, end: work.stock.length }, work.stock.radius, step_color(0))
    )
    shapes.append(metal(view, survey, reach.surface))
    shapes.append(tool_midway(view, work, reach))
    uncut = square_mm(reach.surface.sum() - work.radii.sum())
    Panel { view, shapes, caption: "{reach.tool.name}: leaves {uncut} mm² uncut" }
  })
}

fn tool_midway(view: View, work: Workpiece, reach: Reach) -> List<Html> {
  at = reach.path.size / 2
  (z, r) = (reach.tool.positions(work).start + at, reach.path[at])
  [
    view.polygon(reach.tool.holder, z, r, "#c9ccd1"),
    view.polygon(reach.tool.cutter, z, r, "#e8a317"),
  ]
}

fn chuck(view: View, work: Workpiece) -> List<Html> {
  jaws = Span { start: -work.chuck.jaw_length, end: 0 }
  body = Span { start: min(view.columns.start, jaws.start), end: jaws.start }
  [
    view.block(body, work.chuck.body_radius, chuck_color),
    view.block(jaws, work.chuck.jaw_radius, chuck_color),
  ]
}

// Uncut metal is painted in three passes, since each can leave some of it hidden.
// 1. `surface` draws all of it to scale, and then the finished part over that.
// 2. Metal that's thinner than a pixel is then too faint, or lost under the part. So
//    `pixels_between` fills each whole pixel that holds any beyond the tolerance.
// 3. In the overview, one place's letter may cover another place. So after the letters, `pixel_at`
//    paints the middle of each place again.
//
// This makes the first two passes, which every view has.
fn metal(view: View, survey: Survey, surface: [Int]) -> List<Html> {
  part = survey.work.radii
  [view.surface(surface, uncut_color), view.surface(part, part_color)]
    + view.pixels_between(surface, part, survey.tolerance, uncut_color)
}

// The overview's metal, with a ring and a letter at each place, and then the third pass.
fn lettered_metal(view: View, survey: Survey) -> List<Html> {
  var shapes = metal(view, survey, survey.plan.surface)
  for index, leftover in survey.leftovers { shapes.push(ring(view, survey, leftover, index)) }
  for leftover in survey.leftovers {
    (z, r) = middle_of(survey, leftover)
    shapes.push(view.pixel_at(z, r, uncut_color))
  }

  shapes
}

fn middle_of(survey: Survey, leftover: Leftover) -> (Int, Int) {
  z = (leftover.span.start + leftover.span.end) / 2
  (z, (survey.work.radii[z] + survey.plan.surface[z]) / 2)
}

fn ring(view: View, survey: Survey, leftover: Leftover, index: Size) -> Html {
  (z, r) = middle_of(survey, leftover)
  (x, y) = (view.x(z), view.y(r))
  baseline = if y < 32.0 { y + 29.0 } else { y - 19.0 }
  """
    <circle cx="{px(x)}" cy="{px(y)}" r="15" fill="none" stroke="{uncut_color}"/>
    <text x="{px(x)}" y="{px(baseline)}" text-anchor="middle" font-weight="bold">{letters(index)}</text>

    """
}

// The stock, with a little of the chuck. It's to scale, unless it would be a sliver or a tower.
fn whole_view(work: Workpiece, width: Int, headroom: Int) -> View {
  edge = work.stock.length / 16 + 1
  columns = Span { start: -edge, end: work.stock.length + edge }
  radii = Span { start: 0, end: work.stock.radius + headroom }
  View {
    columns,
    radii,
    width,
    height: (width * radii.size() / columns.size()).clamp(width / 10, width * 2 / 3),
  }
}

// A square window, to scale, around the metal in these columns.
fn close_view(survey: Survey, span: Span, width: Int) -> View {
  low = survey.work.radii[span.start..span.end].min() else panic("a leftover isn't empty")
  high = survey.plan.surface[span.start..span.end].max() else panic("a leftover isn't empty")
  half = max(span.size(), high - low) + 1
  (z, r) = ((span.start + span.end) / 2, (low + high) / 2)
  View {
    columns: Span { start: z - half, end: z + half },
    radii: Span { start: r - half, end: r + half },
    width,
    height: width,
  }
}

type Panel { view: View, shapes: List<Html>, caption: Text }

// Lays out `count` panels in rows. `make` is given a panel's index and its width.
fn Page.add_grid(edit self, count: Size, per_row: Int, make: fn(Size, Int) -> Panel) {
  width = (inner_width + margin) / per_row - margin
  for index in 0..count {
    panel = make(index, width)
    left = margin + index % per_row * (width + margin)
    @shapes.push(panel.view.frame(left, @bottom, panel.shapes))
    @add_text(left, @bottom + panel.view.height + 18, panel.caption)
    if (index + 1) % per_row == 0 or index + 1 == count { @bottom += panel.view.height + 32 }
  }
}

fn Page.add_heading(edit self, title: Str) {
  @shapes.push(
    "<text x='{margin}' y='{@bottom + 34}' font-size='18' font-weight='bold'>{title}</text>\n"
  )
  @bottom += 46
}

fn Page.add_text(edit self, left: Int, baseline: Int, text: Str) {
  @shapes.push("<text x='{left}' y='{baseline}'>{text}</text>\n")
}

fn Page.add_key(edit self, color: Str, label: Str, area: Int) {
  @bottom += 20
  @shapes.push("<rect x='{margin}' y='{@bottom - 11}' width='13' height='13' fill='{color}'/>\n")
  @add_text(margin + 20, @bottom, "{label}: {square_mm(area)} mm²")
}
