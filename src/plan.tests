import ./models/step_model { fresh_stock, model_next, model_step }
import ./samples {
  AnyJob, AnyRivals, AnyTool, AnyWork, Small, bar, blade, used_for, with_allowance,
}
import ./survey { Survey }
import ./tools { Tool }

fn plan_for(work: Workpiece, rack: [Tool], tolerance: Length) -> Plan {
  choose(work, rack.map(tool => tool.reach(work)), tolerance)
}

// A wide, deep groove, and a narrow, shallow one.
fn two_grooves() -> Workpiece {
  bar(10, 9, [(0, 9), (1, 9), (1, 1), (5, 1), (5, 9), (7, 9), (7, 7), (8, 7), (8, 9), (9, 9)])
}

test "the tool that removes the most goes first, and a needless one is left out" {
  rack = [blade("fine", 1, 2, 3), blade("too wide", 5, 9, 0), blade("long", 3, 9, 0)]
  plan = plan_for(two_grooves(), rack, 0)
  expect plan.steps == [Step { tool: 2, removed: 41 }, Step { tool: 0, removed: 2 }]
  expect plan.surface == two_grooves().radii
}

test "a tool isn't fetched for metal that's within the tolerance" {
  rack = [blade("fine", 1, 2, 3), blade("long", 3, 9, 0)]
  expect plan_for(two_grooves(), rack, 1).steps.map(step => Int(step.tool)) == [1, 0]
  expect plan_for(two_grooves(), rack, 2).steps.map(step => Int(step.tool)) == [1]
}

test "of two tools that are alike, the first is used" {
  rack = [blade("a", 1, 9, 0), blade("b", 1, 9, 0)]
  expect plan_for(two_grooves(), rack, 0).steps == [Step { tool: 0, removed: 43 }]
}

test "of two tools that would each do, the one that removes more is used" {
  rack = [blade("long", 3, 9, 0), blade("slim", 1, 9, 0)]
  expect plan_for(two_grooves(), rack, 2).steps == [Step { tool: 1, removed: 43 }]
}

test "a tie between two steps goes to the tool that's listed first" {
  work = bar(9, 8, [
    (0, 9),
    (1, 9),
    (1, 5),
    (3, 5),
    (3, 9),
    (4, 9),
    (4, 7),
    (5, 7),
    (5, 9),
    (6, 9),
    (6, 7),
    (7, 7),
    (7, 9),
    (8, 9),
  ])
  (wide, slim) = (blade("wide", 2, 4, 9), blade("slim", 1, 2, 9))
  rack = each([wide, slim], [slim, wide])
  expect plan_for(work, rack, 0).steps
    == [Step { tool: 0, removed: 8 }, Step { tool: 1, removed: 4 }]
}

test "with no tools, or nothing to remove, there are no steps" {
  expect plan_for(two_grooves(), [], 0) == Plan { steps: [], surface: List.filled(9, 10) }
  expect plan_for(bar(4, 3, [(0, 4), (3, 4)]), [blade("a", 1, 9, 0)], 0).steps == []
}

test "a rougher stays though the finisher could do it all, and a groover only cuts what's left" {
  rack = [
    used_for(:grooving, blade("slim", 1, 9, 0)),
    blade("long", 3, 9, 0),
    used_for(:roughing, blade("rough", 3, 9, 0)),
  ]

  expect plan_for(with_allowance(two_grooves(), 1, 0), rack, 0).steps
    == [Step { tool: 2, removed: 32 }, Step { tool: 1, removed: 9 }, Step { tool: 0, removed: 2 }]
}

test "a stage with nothing to do has no steps" {
  rack = Use.all.map(use => used_for(use, blade("slim", 1, 9, 0)))
  expect plan_for(two_grooves(), rack, 0).steps == [Step { tool: 0, removed: 43 }]
  expect plan_for(with_allowance(two_grooves(), 9, 0), rack, 0).steps
    == [Step { tool: 1, removed: 43 }]
}

test "a tool isn't kept for metal that an earlier stage has removed" {
  (fine, slim) = (blade("fine", 1, 2, 3), blade("slim", 1, 9, 0))
  rack = [used_for(:grooving, fine), used_for(:grooving, slim), blade("long", 3, 9, 0)]
  expect plan_for(two_grooves(), rack, 0).steps
    == [Step { tool: 2, removed: 41 }, Step { tool: 0, removed: 2 }]
}

fn left_by(surfaces: [List<Int>], column: Int) -> Int {
  surfaces.map(surface => surface[column]).min() else 9  // This is the generated stock's radius.
}

fn does_the_job(work: Workpiece, all: [List<Int>], used: [List<Int>], tolerance: Int) -> Bool {
  for column, finished in work.radii {
    (best, left) = (left_by(all, column), left_by(used, column))
    if left > best + tolerance or best <= finished + tolerance < left { return false }
  }

  true
}

test "a plan does the job, needs each tool in its stage, and adds up" (
  any_work: AnyWork,
  rack: [AnyTool; 5],
  slack: Small,
) {
  (work, tolerance) = (any_work.build(), slack / 3)
  reaches = rack.map(tool => tool.build("any").reach(work))
  plan = choose(work, reaches, tolerance)
  all = reaches.map(reach => reach.surface)
  used = plan.steps.map(step => all[step.tool])
  area_after = List.filled_by(used.size + 1, count => {
    List.filled_by(work.radii.size, column => left_by(used[..count], column)).sum()
  })

  expect does_the_job(work, all, used, tolerance)
  expect plan.surface == List.filled_by(work.radii.size, column => left_by(used, column))
  for at, step in plan.steps {
    expect 0 < step.removed == area_after[at] - area_after[at + 1]

    // The later stages' tools aren't in the rack yet.
    stage = Int(reaches[step.tool].tool.stage())
    so_far = reaches.filter(reach => Int(reach.tool.stage()) <= stage).map(reach => reach.surface)
    end = plan.steps.count(other => Int(reaches[other.tool].tool.stage()) <= stage)
    expect does_the_job(work, so_far, used[..end], tolerance)
    expect not does_the_job(work, so_far, used[..at] + used[at + 1..end], tolerance)
  }
}

// The rest is a slow model of a stage, which starts from the surface `before`.

fn tools_of(survey: Survey, stage: Use) -> List<Size> {
  List
    .filled_by(survey.reaches.size, tool => Size(tool))
    .filter(tool => (survey.reaches[tool].tool.use else :finishing) == stage)
}

fn can_do_stage(survey: Survey, stage: Use, before: [Int], used: [Size]) -> Bool {
  all = tools_of(survey, stage).map(tool => survey.reaches[tool].surface) + [copy before]
  surfaces = used.map(tool => survey.reaches[tool].surface) + [copy before]
  does_the_job(survey.work, all, surfaces, survey.tolerance)
}

// Tries to drop each tool in this order, and then takes the rest a step at a time.
fn model_choice(survey: Survey, stage: Use, before: [Int], order: [Step]) -> List<Step> {
  var kept = tools_of(survey, stage)
  for option in order {
    rest = kept.filter(other => other != option.tool)
    if can_do_stage(survey, stage, before, rest) { kept = rest }
  }

  var steps = List<Step>(), surface = copy before
  while model_next(survey, kept, surface) is some(step) {
    surface = model_step(survey, step.tool, surface).1
    kept.retain(tool => tool != step.tool)
    steps.push(step)
  }

  steps
}

fn model_stage(survey: Survey, stage: Use, before: [Int]) -> List<Step> {
  options = tools_of(survey, stage).map(tool => model_step(survey, tool, before).0)
  weakest_first = options.reversed().sorted_by(option => option.removed)
  warned = weakest_first.filter(option => not option.rubs.is_empty())
  clear = weakest_first.filter(option => option.rubs.is_empty())
  first = model_choice(survey, stage, before, weakest_first)
  second = model_choice(survey, stage, before, warned + clear)
  is_better =
    second.count(step => not step.rubs.is_empty()) < first.count(step => not step.rubs.is_empty())
  if is_better { second } else { first }
}

// Gives `check` each stage, the surface that it starts from, and its steps.
fn for_each_stage(survey: Survey, check: fn(Use, [Int], [Step])) {
  var before = fresh_stock(survey.work)
  for stage in [Use.roughing, Use.finishing, Use.grooving] {
    steps = survey.plan.steps.filter(step => tools_of(survey, stage).has(step.tool))
    check(stage, before, steps)
    for step in steps { before = model_step(survey, step.tool, before).1 }
  }
}

fn expect_model_stages(survey: Survey) {
  for_each_stage(survey, (stage, before, steps) => {
    expect steps == model_stage(survey, stage, before)
  })
}

test "the tools that are kept agree with a slow model" (job: AnyJob) {
  expect_model_stages(job.survey())
}

test "they agree where several tools can do one job" (job: AnyRivals) {
  expect_model_stages(job.survey())
}

test "a stage has no warning if its tools that are safe from the start can do it" (job: AnyRivals) {
  survey = job.survey()
  for_each_stage(survey, (stage, before, steps) => {
    safe =
      tools_of(survey, stage).filter(tool => model_step(survey, tool, before).0.rubs.is_empty())
    if can_do_stage(survey, stage, before, safe) { expect steps.all(step => step.rubs.is_empty()) }
  })
}
