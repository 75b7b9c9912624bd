import ./models/step_model { fresh_stock, model_step }
import ./samples { AnyJob, AnyRivals, pin_by_chuck }

test "a report of two steps that each have a warning, worked out by hand" {
  expect text(pin_by_chuck()).cut_text("What remains").0 == """
    Each tool by itself
      tool    removes mm²  leaves uncut mm²
      narrow    80.000000         18.000000
      wide      82.000000         16.000000

    Sequence
      step  tool    removes mm²
         1  wide      82.000000
         2  narrow     2.000000
      Warning: in step 1, the holder meets uncut stock while cutting from z 2.000 to 4.000 mm.
      Warning: in step 2, the holder meets uncut stock while cutting from z 3.000 to 4.000 mm.

    Out of every tool's reach, by more than 0.010 mm
         place         from z mm  to z mm  thickest mm  uncut mm²
      A  by the chuck      0.000    2.000        7.000  14.000000

    Areas of the half section, in mm²
      stock            160.000000
      removed           84.000000
      remaining         76.000000
        finished part   62.000000
        uncut           14.000000


    """
}

// These don't use the units module, so that a slip there shows. Generated parts are under 1 mm.
fn length(microns: Int) -> Text { "0.{microns.zero_pad(3)}" }
fn area(square_microns: Int) -> Text { "0.{square_microns.zero_pad(6)}" }

// The report's blocks, with single spaces between the words of each line.
fn blocks(survey: Survey) -> List<List<Text>> {
  text(survey)
    .split_text("\n\n")
    .map(part => part.lines().map(line => line.words().list().join(" ")))
}

fn any_has_use(survey: Survey) -> Bool { not survey.reaches.all(reach => reach.tool.use is none) }
fn lists_cuts(survey: Survey) -> Bool { any_has_use(survey) and not survey.plan.steps.is_empty() }

// One of the blocks that every report has.
fn block(survey: Survey, index: Size) -> List<Text> {
  blocks(survey)[if index >= 2 and lists_cuts(survey) { index + 1 } else { index }]
}

test "the report's row for each tool has that tool's own areas" (job: AnyJob) {
  survey = job.survey()
  rows = List.filled_by(survey.reaches.size, at => {
    surface = survey.reaches[at].surface
    removed = surface.sum(radius => survey.work.stock.radius - radius)
    "tool{at} {area(removed)} {area(surface.sum() - survey.work.radii.sum())}"
  })

  if rows.is_empty() {
    expect block(survey, 0) == ["There are no tools."]
  } else {
    expect block(survey, 0)[2..] == rows
  }
}

// Follows the bar through the steps, and warns of each that changes what's no longer joined to it.
fn fallen_piece_warnings(survey: Survey) -> List<Text> {
  var lines = List<Text>(), before = fresh_stock(survey.work)
  for at, step in survey.plan.steps {
    (expected, after) = model_step(survey, step.tool, before)
    if expected.parted_at is some(z) {
      lines.push("Warning: step {at + 1} cuts metal that has been parted off at z {length(z)} mm.")
    }

    before = after
  }

  lines
}

fn expect_sequence(survey: Survey) {
  var rows = List<Text>()
  for at, step in survey.plan.steps {
    use = survey.reaches[step.tool].tool.use else :finishing
    named = if any_has_use(survey) { "tool{step.tool} {use.name}" } else { "tool{step.tool}" }
    rows.push("{at + 1} {named} {area(step.removed)}")
  }

  for at, step in survey.plan.steps {
    for span in step.holder_warnings {
      place = "from z {length(span.start)} to {length(span.end)} mm"
      rows.push("Warning: in step {at + 1}, the holder meets uncut stock while cutting {place}.")
    }
  }

  rows.append(fallen_piece_warnings(survey))
  if rows.is_empty() {
    expect block(survey, 1) == ["No tool removes more than the tolerance."]
  } else {
    expect block(survey, 1)[2..] == rows
  }
}

test "each step names its tool, and each warning its step" (job: AnyJob) {
  expect_sequence(job.survey())
}

test "just the steps that cut a fallen piece are warned of it" (job: AnyRivals) {
  expect_sequence(job.survey())
}

test "each cut has a row, if there are steps and some tool has a use" (job: AnyJob) {
  survey = job.survey()
  var rows: List<Text> = ["Where each step cuts", "step from z mm to z mm down to r mm removes mm²"]
  for at, listed in survey.cuts() {
    for cut in listed {
      place = "{length(cut.span.start)} {length(cut.span.end)}"
      rows.push("{at + 1} {place} {length(cut.lowest)} {area(cut.area)}")
    }
  }

  if lists_cuts(survey) {
    expect blocks(survey)[2] == rows
  } else {
    expect not text(survey).contains(rows[0])
  }
}

test "each leftover has a row, and a part is only called reached if it is" (job: AnyJob) {
  survey = job.survey()
  var rows = List<Text>()
  for at, leftover in survey.leftovers {
    place = "{leftover.kind.label} {length(leftover.span.start)} {length(leftover.span.end)}"
    rows.push("{Char(u8(at) + 'A')} {place} {length(leftover.thickness)} {area(leftover.area)}")
  }

  if rows.is_empty() {
    expect block(survey, 2)
      == ["The whole part is reached, to within {length(survey.tolerance)} mm."]
  } else {
    expect block(survey, 2)[2..] == rows
  }
}

// The last word of a line, as a whole number of square microns.
fn figure(line: Str) -> Int {
  word = line.words().last() else panic("a row isn't blank")
  word.replace(".", "").to_int() else panic("a row ends with a number")
}

test "the printed areas add up exactly" (job: AnyJob) {
  survey = job.survey()
  rows = block(survey, 3)[1..].map(line => figure(line))
  [stock, removed, remaining, part, uncut] = rows else panic("there are five areas")
  steps = block(survey, 1).filter(line => line.bytes[0].is_digit())
  expect stock == survey.work.stock.radius * survey.work.stock.length
  expect part == survey.work.radii.sum()
  expect steps.sum(line => figure(line)) == removed
  expect removed + remaining == stock and part + uncut == remaining
}
