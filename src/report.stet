// Writes a survey as text.
import unicode
import ./leftovers { letters }
import ./sketch
import ./survey { Survey }
import ./units { mm, square_mm }

pub fn text(survey: Survey) -> Text {
  tables = [each_tool(survey), sequence(survey), out_of_reach(survey), areas(survey)]
  "{tables.join("\n")}\n{sketch.draw(survey)}"
}

fn each_tool(survey: Survey) -> Text {
  if survey.reaches.is_empty() { return "There are no tools.\n" }

  part = survey.work.radii.sum()
  var rows: List<List<Text>> = [["tool", "removes mm²", "leaves uncut mm²"]]
  for reach in survey.reaches {
    left = reach.surface.sum()
    rows.push([reach.tool.name, square_mm(survey.work.stock.area() - left), square_mm(left - part)])
  }

  section("Each tool by itself", rows, [:left, :right, :right])
}

fn sequence(survey: Survey) -> Text {
  if survey.plan.steps.is_empty() { return "No tool removes more than the tolerance.\n" }

  var rows: List<List<Text>> = [["step", "tool", "use", "removes mm²"]]
  var alignments: List<unicode.Align> = [:right, :left, :left, :right]
  for at, step in survey.plan.steps {
    tool = survey.reaches[step.tool].tool
    rows.push(["{at + 1}", tool.name, tool.stage().name, square_mm(step.removed)])
  }

  has_uses = survey.reaches.any(reach => reach.tool.use is not none)
  if not has_uses {
    use_column = 2
    for edit row in rows { _ = row.remove(use_column) }
    _ = alignments.remove(use_column)
  }

  var out = section("Sequence", rows, alignments)
  for at, step in survey.plan.steps {
    for span in step.holder_warnings {
      place = "from z {mm(span.start)} to {mm(span.end)} mm"
      out.add("  Warning: in step {at + 1}, the holder meets uncut stock while cutting {place}.\n")
    }
  }

  for at, step in survey.plan.steps {
    if step.parted_at is some(z) {
      out.add("  Warning: step {at + 1} cuts metal that has been parted off at z {mm(z)} mm.\n")
    }
  }

  if has_uses { out.add("\n{where_steps_cut(survey)}") }
  out
}

fn where_steps_cut(survey: Survey) -> Text {
  var rows: List<List<Text>> = [["step", "from z mm", "to z mm", "down to r mm", "removes mm²"]]
  for at, cuts in survey.cuts() {
    for cut in cuts {
      (from, to) = (mm(cut.span.start), mm(cut.span.end))
      rows.push(["{at + 1}", from, to, mm(cut.lowest), square_mm(cut.area)])
    }
  }

  section("Where each step cuts", rows, [:right, :right, :right, :right, :right])
}

fn out_of_reach(survey: Survey) -> Text {
  tolerance = "{mm(survey.tolerance)} mm"
  if survey.leftovers.is_empty() { return "The whole part is reached, to within {tolerance}.\n" }

  var rows: List<List<Text>> = [["", "place", "from z mm", "to z mm", "thickest mm", "uncut mm²"]]
  for at, leftover in survey.leftovers {
    (from, to) = (mm(leftover.span.start), mm(leftover.span.end))
    rows.push([
      letters(at),
      leftover.kind.label,
      from,
      to,
      mm(leftover.thickness),
      square_mm(leftover.area),
    ])
  }

  section("Out of every tool's reach, by more than {tolerance}", rows, [
    :left,
    :left,
    :right,
    :right,
    :right,
    :right,
  ])
}

fn areas(survey: Survey) -> Text {
  (remaining, part) = (survey.remaining_area(), survey.work.radii.sum())
  rows: List<List<Text>> = [
    ["stock", square_mm(survey.work.stock.area())],
    ["removed", square_mm(survey.removed_area())],
    ["remaining", square_mm(remaining)],
    ["  finished part", square_mm(part)],
    ["  uncut", square_mm(remaining - part)],
  ]

  section("Areas of the half section, in mm²", rows, [:left, :right])
}

fn section(title: Str, rows: [List<Text>], alignments: [unicode.Align]) -> Text {
  var out = "{title}\n"
  for line in unicode.format_table(rows, alignments).lines() { out.add("  {line}\n") }
  out
}
