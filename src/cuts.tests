import ./models/step_model { after_cut, fresh_stock }
import ./samples { AnyJob, bar }

fn cut(start: Int, end: Int, lowest: Int, area: Int) -> Cut {
  Cut { span: Span { start, end }, lowest, area }
}

test "a cut is a whole run, and is listed if any of it was beyond the tolerance" {
  work = bar(9, 8, [(0, 2), (8, 2)])
  before = [3, 5, 3, 9, 4, 4, 2, 9]
  after = [2, 4, 2, 9, 2, 2, 2, 8]
  expect find(work, before, after, 1) == [cut(0, 3, 2, 3), cut(4, 6, 2, 4), cut(7, 8, 8, 1)]
  expect find(work, before, after, 2) == [cut(0, 3, 2, 3), cut(7, 8, 8, 1)]
  expect find(work, before, before, 0) == []
}

// A slow model, which tries every range of columns.
fn model_cuts(work: Workpiece, before: [Int], after: [Int], tolerance: Int) -> List<Cut> {
  taken = List.filled_by(before.size, column => before[column] - after[column])
  extra = List.filled_by(before.size, column => before[column] - work.radii[column])
  var found = List<Cut>()
  for start in 0..taken.size {
    for end in start + 1..=taken.size {
      is_whole = (taken.get(start - 1) else 0) == 0 and (taken.get(end) else 0) == 0
      if is_whole and not taken[start..end].has(0) and extra[start..end].any(it => it > tolerance) {
        found.push(cut(start, end, after[start..end].sorted()[0], taken[start..end].sum()))
      }
    }
  }

  found
}

test "each step's cuts agree with a slow model, and it has some" (job: AnyJob) {
  survey = job.survey()
  listed = survey.cuts()
  expect listed.size == survey.plan.steps.size

  var before = fresh_stock(survey.work)
  for at, step in survey.plan.steps {
    after = after_cut(before, survey.reaches[step.tool].surface)
    expect listed[at] == model_cuts(survey.work, before, after, survey.tolerance)
    expect 0 < listed[at].sum(each => each.area) <= step.removed
    before = after
  }
}
