import ./models/plan_model {
  can_do_stage, does_the_job, has_clear_order, left_by, model_steps, stages, tools_of,
}
import ./models/step_model { fresh_stock, model_step }
import ./samples {
  AnyComb, AnyJob, AnyRivals, AnyTool, AnyWork, Small, bar, blade, used_for, with_allowance,
}
import ./survey { Survey }
import ./tools { Tool }

fn plan_for(work: Workpiece, rack: [Tool], tolerance: Length) -> Plan {
  choose(work, rack.map(tool => tool.reach(work)), tolerance)
}

// A wide, deep groove, and a narrow, shallow one.
fn two_grooves() -> Workpiece {
  bar(10, 9, [(0, 9), (1, 9), (1, 1), (5, 1), (5, 9), (7, 9), (7, 7), (8, 7), (8, 9), (9, 9)])
}

test "the tool that removes the most goes first, and a needless one is left out" {
  rack = [blade("fine", 1, 2, 3), blade("too wide", 5, 9, 0), blade("long", 3, 9, 0)]
  chosen = plan_for(two_grooves(), rack, 0)
  expect chosen.steps == [Step { tool: 2, removed: 41 }, Step { tool: 0, removed: 2 }]
  expect chosen.surface == two_grooves().radii
}

test "a tool isn't fetched for metal that's within the tolerance" {
  rack = [blade("fine", 1, 2, 3), blade("long", 3, 9, 0)]
  expect plan_for(two_grooves(), rack, 1).steps.map(step => Int(step.tool)) == [1, 0]
  expect plan_for(two_grooves(), rack, 2).steps.map(step => Int(step.tool)) == [1]
}

test "of two tools that are alike, the first is used" {
  rack = [blade("a", 1, 9, 0), blade("b", 1, 9, 0)]
  expect plan_for(two_grooves(), rack, 0).steps == [Step { tool: 0, removed: 43 }]
}

test "of two tools that would each do, the one that removes more is used" {
  rack = [blade("long", 3, 9, 0), blade("slim", 1, 9, 0)]
  expect plan_for(two_grooves(), rack, 2).steps == [Step { tool: 1, removed: 43 }]
}

test "a tie between two steps goes to the tool that's listed first" {
  work = bar(9, 8, [
    (0, 9),
    (1, 9),
    (1, 5),
    (3, 5),
    (3, 9),
    (4, 9),
    (4, 7),
    (5, 7),
    (5, 9),
    (6, 9),
    (6, 7),
    (7, 7),
    (7, 9),
    (8, 9),
  ])
  (wide, slim) = (blade("wide", 2, 4, 9), blade("slim", 1, 2, 9))
  rack = each([wide, slim], [slim, wide])
  expect plan_for(work, rack, 0).steps
    == [Step { tool: 0, removed: 8 }, Step { tool: 1, removed: 4 }]
}

test "with no tools, or nothing to remove, there are no steps" {
  expect plan_for(two_grooves(), [], 0) == Plan { steps: [], surface: List.filled(9, 10) }
  expect plan_for(bar(4, 3, [(0, 4), (3, 4)]), [blade("a", 1, 9, 0)], 0).steps == []
}

test "a rougher stays though the finisher could do it all, and a groover only cuts what's left" {
  rack = [
    used_for(:grooving, blade("slim", 1, 9, 0)),
    blade("long", 3, 9, 0),
    used_for(:roughing, blade("rough", 3, 9, 0)),
  ]

  expect plan_for(with_allowance(two_grooves(), 1, 0), rack, 0).steps
    == [Step { tool: 2, removed: 32 }, Step { tool: 1, removed: 9 }, Step { tool: 0, removed: 2 }]
}

test "a stage with nothing to do has no steps" {
  rack = Use.all.map(use => used_for(use, blade("slim", 1, 9, 0)))
  expect plan_for(two_grooves(), rack, 0).steps == [Step { tool: 0, removed: 43 }]
  expect plan_for(with_allowance(two_grooves(), 9, 0), rack, 0).steps
    == [Step { tool: 1, removed: 43 }]
}

test "a tool isn't kept for metal that an earlier stage has removed" {
  (fine, slim) = (blade("fine", 1, 2, 3), blade("slim", 1, 9, 0))
  rack = [used_for(:grooving, fine), used_for(:grooving, slim), blade("long", 3, 9, 0)]
  expect plan_for(two_grooves(), rack, 0).steps
    == [Step { tool: 2, removed: 41 }, Step { tool: 0, removed: 2 }]
}

test "a plan does the job, needs each tool in its stage, and adds up" (
  any_work: AnyWork,
  rack: [AnyTool; 5],
  slack: Small,
) {
  (work, tolerance) = (any_work.build(), slack / 3)
  reaches = rack.map(tool => tool.build("any").reach(work))
  chosen = choose(work, reaches, tolerance)
  all = reaches.map(reach => reach.surface)
  used = chosen.steps.map(step => all[step.tool])
  area_after = List.filled_by(used.size + 1, count => {
    List.filled_by(work.radii.size, column => left_by(work, used[..count], column)).sum()
  })

  expect does_the_job(work, all, used, tolerance)
  expect chosen.surface == List.filled_by(work.radii.size, column => left_by(work, used, column))
  for at, step in chosen.steps {
    expect 0 < step.removed == area_after[at] - area_after[at + 1]

    // The later stages' tools aren't in the rack yet.
    stage = Int(reaches[step.tool].tool.stage())
    so_far = reaches.filter(reach => Int(reach.tool.stage()) <= stage).map(reach => reach.surface)
    end = chosen.steps.count(other => Int(reaches[other.tool].tool.stage()) <= stage)
    expect does_the_job(work, so_far, used[..end], tolerance)
    expect not does_the_job(work, so_far, used[..at] + used[at + 1..end], tolerance)
  }
}

fn expect_model_steps(survey: Survey) { expect survey.plan.steps == model_steps(survey) }

test "the steps agree with a slow model, for tools of any shape" (job: AnyJob) {
  expect_model_steps(job.survey())
}

test "the steps agree with a slow model where several tools can do one job" (job: AnyRivals) {
  expect_model_steps(job.survey())
}

test "the steps agree with a slow model where their order matters" (job: AnyComb) {
  expect_model_steps(job.survey())
}

test "the steps agree with a slow model where stages limit their order" (
  job: AnyComb,
  rack_uses: [Use?; 4],
) {
  expect_model_steps(job.survey(rack_uses))
}

test "a stage has no warning if its tools that are safe from the start can do it" (job: AnyRivals) {
  survey = job.survey()
  var before = fresh_stock(survey.work)
  for stage in stages {
    rack = tools_of(survey, stage)
    steps = survey.plan.steps.filter(step => rack.has(step.tool))
    safe = rack.filter(tool => model_step(survey, tool, before).0.holder_warnings.is_empty())
    if can_do_stage(survey, stage, before, safe) {
      expect steps.all(step => step.holder_warnings.is_empty())
    }

    for step in steps { before = model_step(survey, step.tool, before).1 }
  }
}

fn expect_warning_only_if_unavoidable(survey: Survey) {
  chosen = survey.plan.steps.map(step => step.tool)
  expect survey.plan.steps.all(step => step.holder_warnings.is_empty())
    == has_clear_order(survey, chosen, fresh_stock(survey.work))
}

test "there's a holder warning only if every order of the chosen tools has one" (job: AnyComb) {
  expect_warning_only_if_unavoidable(job.survey())
}

test "there's a holder warning only if every order that keeps the stages has one" (
  job: AnyComb,
  rack_uses: [Use?; 4],
) {
  expect_warning_only_if_unavoidable(job.survey(rack_uses))
}
