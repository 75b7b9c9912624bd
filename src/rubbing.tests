import ./models/step_model { fresh_stock, model_next, model_step }
import ./samples { AnyComb, AnyJob, bar, blade, box, tool }
import ./survey { Survey }
import ./tools { Tool, Use }

// Each tool's warnings, if they're used in this order.
fn rubs(rack: [Tool]) -> List<List<Span>> {
  work = bar(20, 12, [(0, 2), (12, 2)])
  var found = List<List<Span>>(), surface = fresh_stock(work)
  for each in rack {
    reach = each.reach(work)
    found.push(find(work, reach, surface, 0))
    plan.cut(edit surface, reach.surface)
  }

  found
}

// The chuck keeps this blade out of the first two columns, and its holder overhangs them while it
// cuts the next two.
test "a holder that overhangs stock which its blade can't reach is reported" {
  expect rubs([blade("stubby", 1, 4, 2)]) == [[Span { start: 2, end: 4 }]]
}

test "there's no warning once an earlier step has cleared the way" {
  expect rubs([blade("slim", 1, 4, 0), blade("stubby", 1, 4, 2)]) == [[], []]
}

test "a holder that only touches a steep, finished wall isn't reported" {
  work = bar(20, 6, [(0, 20), (2, 0), (4, 0), (6, 20)])
  rack = [blade("slim", 1, 30, 0), tool("snug", box(2, 0, 4, 10), [(0, 20), (2, 0), (2, 20)])]
  reaches = rack.map(each => each.reach(work))
  expect path_over(work, reaches[1], reaches[0].surface) == reaches[1].path
}

fn chosen(survey: Survey) -> List<Size> { survey.plan.steps.map(step => step.tool).sorted() }

// The unused tools whose stage comes first.
fn due(survey: Survey, unused: [Size]) -> List<Size> {
  for stage in [Use.roughing, Use.finishing, Use.grooving] {
    found = unused.filter(tool => (survey.reaches[tool].tool.use else :finishing) == stage)
    if not found.is_empty() { return found }
  }

  []
}

fn expect_model_steps(survey: Survey) {
  var before = fresh_stock(survey.work), unused = chosen(survey)
  for step in survey.plan.steps {
    expect model_next(survey, due(survey, unused), before) == step

    before = model_step(survey, step.tool, before).1
    unused.retain(tool => tool != step.tool)
  }
}

test "a survey's order and warnings agree with a slow model" (job: AnyJob) {
  expect_model_steps(job.survey())
}

test "they agree where the order matters" (job: AnyComb) { expect_model_steps(job.survey()) }

test "they agree where stages limit the order" (job: AnyComb, rack_uses: [Use?; 4]) {
  expect_model_steps(job.survey(rack_uses))
}

// Tries every order of the unused tools that keeps the stages.
fn has_clear_order(survey: Survey, unused: [Size], before: [Int]) -> Bool {
  unused.is_empty() or due(survey, unused).any(tool => {
    (step, after) = model_step(survey, tool, before)
    step.rubs.is_empty() and has_clear_order(survey, unused.filter(other => other != tool), after)
  })
}

test "there's a warning only if every order of the chosen tools has one" (job: AnyComb) {
  survey = job.survey()
  expect survey.plan.steps.all(step => step.rubs.is_empty())
    == has_clear_order(survey, chosen(survey), fresh_stock(survey.work))
}

test "with stages, only the orders that keep them count" (job: AnyComb, rack_uses: [Use?; 4]) {
  survey = job.survey(rack_uses)
  expect survey.plan.steps.all(step => step.rubs.is_empty())
    == has_clear_order(survey, chosen(survey), fresh_stock(survey.work))
}
