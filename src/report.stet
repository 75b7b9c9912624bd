// Writes a survey as text.
import unicode
import ./cuts { Cut }
import ./leftovers { letters }
import ./sketch
import ./survey { Survey }
import ./units { mm, square_mm }

pub fn text(survey: Survey) -> Text {
  warnings = holder_warnings(survey) + parting_warnings(survey)
  var blocks: List<Text> = [each_tool(survey), sequence(survey) + warnings]
  if has_uses(survey) and not survey.plan.steps.is_empty() { blocks.push(where_steps_cut(survey)) }
  blocks.append([out_of_reach(survey), areas(survey), sketch.draw(survey)])
  blocks.join("\n")
}

fn has_uses(survey: Survey) -> Bool { survey.reaches.any(reach => reach.tool.use is not none) }

fn each_tool(survey: Survey) -> Text {
  if survey.reaches.is_empty() { return "There are no tools.\n" }

  (stock, part) = (survey.work.stock.area(), survey.work.radii.sum())
  remaining = survey.reaches.map(reach => reach.surface.sum())
  headed_table("Each tool by itself", [
    words("tool", survey.reaches.map(reach => reach.tool.name)),
    figures("removes mm²", remaining.map(area => square_mm(stock - area))),
    figures("leaves uncut mm²", remaining.map(area => square_mm(area - part))),
  ])
}

fn sequence(survey: Survey) -> Text {
  steps = survey.plan.steps
  if steps.is_empty() { return "No tool removes more than the tolerance.\n" }

  var columns: List<Column> = [
    figures("step", List.filled_by(steps.size, at => "{at + 1}")),
    words("tool", steps.map(step => survey.reaches[step.tool].tool.name)),
  ]

  if has_uses(survey) {
    columns.push(words("use", steps.map(step => "{survey.reaches[step.tool].tool.stage().name}")))
  }

  columns.push(figures("removes mm²", steps.map(step => square_mm(step.removed))))
  headed_table("Sequence", columns)
}

fn holder_warnings(survey: Survey) -> Text {
  var out = ""
  for at, step in survey.plan.steps {
    for span in step.holder_warnings {
      place = "from z {mm(span.start)} to {mm(span.end)} mm"
      out.add("  Warning: in step {at + 1}, the holder meets uncut stock while cutting {place}.\n")
    }
  }

  out
}

fn parting_warnings(survey: Survey) -> Text {
  var out = ""
  for at, step in survey.plan.steps {
    if step.parted_at is some(z) {
      out.add("  Warning: step {at + 1} cuts metal that has been parted off at z {mm(z)} mm.\n")
    }
  }

  out
}

fn where_steps_cut(survey: Survey) -> Text {
  var steps = List<Text>(), all_cuts = List<Cut>()
  for at, listed in survey.cuts() {
    steps.grow_by(listed.size, "{at + 1}")
    all_cuts.extend(listed)
  }

  headed_table("Where each step cuts", [
    figures("step", steps),
    figures("from z mm", all_cuts.map(cut => mm(cut.span.start))),
    figures("to z mm", all_cuts.map(cut => mm(cut.span.end))),
    figures("down to r mm", all_cuts.map(cut => mm(cut.lowest))),
    figures("removes mm²", all_cuts.map(cut => square_mm(cut.area))),
  ])
}

fn out_of_reach(survey: Survey) -> Text {
  (places, tolerance) = (survey.leftovers, "{mm(survey.tolerance)} mm")
  if places.is_empty() { return "The whole part is reached, to within {tolerance}.\n" }

  headed_table("Out of every tool's reach, by more than {tolerance}", [
    words("", List.filled_by(places.size, at => letters(at))),
    words("place", places.map(place => "{place.kind.label}")),
    figures("from z mm", places.map(place => mm(place.span.start))),
    figures("to z mm", places.map(place => mm(place.span.end))),
    figures("thickest mm", places.map(place => mm(place.thickness))),
    figures("uncut mm²", places.map(place => square_mm(place.area))),
  ])
}

fn areas(survey: Survey) -> Text {
  (remaining, part) = (survey.remaining_area(), survey.work.radii.sum())
  rows: List<List<Text>> = [
    ["stock", square_mm(survey.work.stock.area())],
    ["removed", square_mm(survey.removed_area())],
    ["remaining", square_mm(remaining)],
    ["  finished part", square_mm(part)],
    ["  uncut", square_mm(remaining - part)],
  ]

  section("Areas of the half section, in mm²", rows, [:left, :right])
}

type Column { heading: Text, alignment: unicode.Align, cells: List<Text> }

fn words(heading: Str, take cells: List<Text>) -> Column {
  Column { heading, alignment: :left, cells }
}

fn figures(heading: Str, take cells: List<Text>) -> Column {
  Column { heading, alignment: :right, cells }
}

fn headed_table(title: Str, columns: [Column]) -> Text {
  var rows: List<List<Text>> = [columns.map(column => column.heading)]
  for at in 0..columns[0].cells.size { rows.push(columns.map(column => column.cells[at])) }
  section(title, rows, columns.map(column => column.alignment))
}

fn section(title: Str, rows: [List<Text>], alignments: [unicode.Align]) -> Text {
  var out = "{title}\n"
  for line in unicode.format_table(rows, alignments).lines() { out.add("  {line}\n") }
  out
}
