import ./samples { AnyJob, AnyTool, AnyWork, Small, bar, blade, used_for, with_allowance }
import ./tools { Tool }

fn plan_for(work: Workpiece, rack: [Tool], tolerance: Length) -> Plan {
  choose(work, rack.map(tool => tool.reach(work)), tolerance)
}

// A wide, deep groove, and a narrow, shallow one.
fn two_grooves() -> Workpiece {
  bar(10, 9, [(0, 9), (1, 9), (1, 1), (5, 1), (5, 9), (7, 9), (7, 7), (8, 7), (8, 9), (9, 9)])
}

test "the tool that removes the most goes first, and a needless one is left out" {
  rack = [blade("fine", 1, 2, 3), blade("too wide", 5, 9, 0), blade("long", 3, 9, 0)]
  plan = plan_for(two_grooves(), rack, 0)
  expect plan.steps == [Step { tool: 2, removed: 41 }, Step { tool: 0, removed: 2 }]
  expect plan.surface == two_grooves().radii
}

test "a tool isn't fetched for metal that's within the tolerance" {
  rack = [blade("fine", 1, 2, 3), blade("long", 3, 9, 0)]
  expect plan_for(two_grooves(), rack, 1).steps.map(step => Int(step.tool)) == [1, 0]
  expect plan_for(two_grooves(), rack, 2).steps.map(step => Int(step.tool)) == [1]
}

test "of two tools that are alike, the first is used" {
  rack = [blade("a", 1, 9, 0), blade("b", 1, 9, 0)]
  expect plan_for(two_grooves(), rack, 0).steps == [Step { tool: 0, removed: 43 }]
}

test "of two tools that would each do, the one that removes more is used" {
  rack = [blade("long", 3, 9, 0), blade("slim", 1, 9, 0)]
  expect plan_for(two_grooves(), rack, 2).steps == [Step { tool: 1, removed: 43 }]
}

test "a tie between two steps goes to the tool that's listed first" {
  work = bar(9, 8, [
    (0, 9),
    (1, 9),
    (1, 5),
    (3, 5),
    (3, 9),
    (4, 9),
    (4, 7),
    (5, 7),
    (5, 9),
    (6, 9),
    (6, 7),
    (7, 7),
    (7, 9),
    (8, 9),
  ])
  (wide, slim) = (blade("wide", 2, 4, 9), blade("slim", 1, 2, 9))
  rack = each([wide, slim], [slim, wide])
  expect plan_for(work, rack, 0).steps
    == [Step { tool: 0, removed: 8 }, Step { tool: 1, removed: 4 }]
}

test "with no tools, or nothing to remove, there are no steps" {
  expect plan_for(two_grooves(), [], 0) == Plan { steps: [], surface: List.filled(9, 10) }
  expect plan_for(bar(4, 3, [(0, 4), (3, 4)]), [blade("a", 1, 9, 0)], 0).steps == []
}

test "a rougher stays though the finisher could do it all, and a groover only cuts what's left" {
  rack = [
    used_for(:grooving, blade("slim", 1, 9, 0)),
    blade("long", 3, 9, 0),
    used_for(:roughing, blade("rough", 3, 9, 0)),
  ]

  expect plan_for(with_allowance(two_grooves(), 1, 0), rack, 0).steps
    == [Step { tool: 2, removed: 32 }, Step { tool: 1, removed: 9 }, Step { tool: 0, removed: 2 }]
}

test "a stage with nothing to do has no steps" {
  rack = Use.all.map(use => used_for(use, blade("slim", 1, 9, 0)))
  expect plan_for(two_grooves(), rack, 0).steps == [Step { tool: 0, removed: 43 }]
  expect plan_for(with_allowance(two_grooves(), 9, 0), rack, 0).steps
    == [Step { tool: 1, removed: 43 }]
}

test "a tool isn't kept for metal that an earlier stage has removed" {
  (fine, slim) = (blade("fine", 1, 2, 3), blade("slim", 1, 9, 0))
  rack = [used_for(:grooving, fine), used_for(:grooving, slim), blade("long", 3, 9, 0)]
  expect plan_for(two_grooves(), rack, 0).steps
    == [Step { tool: 2, removed: 41 }, Step { tool: 0, removed: 2 }]
}

fn left_by(surfaces: [List<Int>], column: Int) -> Int {
  surfaces.map(surface => surface[column]).min() else 9  // This is the generated stock's radius.
}

fn does_the_job(work: Workpiece, all: [List<Int>], used: [List<Int>], tolerance: Int) -> Bool {
  for column, finished in work.radii {
    (best, left) = (left_by(all, column), left_by(used, column))
    if left > best + tolerance or best <= finished + tolerance < left { return false }
  }

  true
}

test "a plan does the job, needs each tool in its stage, and adds up" (
  any_work: AnyWork,
  rack: [AnyTool; 5],
  slack: Small,
) {
  (work, tolerance) = (any_work.build(), slack / 3)
  reaches = rack.map(tool => tool.build("any").reach(work))
  plan = choose(work, reaches, tolerance)
  all = reaches.map(reach => reach.surface)
  used = plan.steps.map(step => all[step.tool])
  area_after = List.filled_by(used.size + 1, count => {
    List.filled_by(work.radii.size, column => left_by(used[..count], column)).sum()
  })

  expect does_the_job(work, all, used, tolerance)
  expect plan.surface == List.filled_by(work.radii.size, column => left_by(used, column))
  for at, step in plan.steps {
    expect 0 < step.removed == area_after[at] - area_after[at + 1]

    // The later stages' tools aren't in the rack yet.
    stage = Int(reaches[step.tool].tool.stage())
    so_far = reaches.filter(reach => Int(reach.tool.stage()) <= stage).map(reach => reach.surface)
    end = plan.steps.count(other => Int(reaches[other.tool].tool.stage()) <= stage)
    expect does_the_job(work, so_far, used[..end], tolerance)
    expect not does_the_job(work, so_far, used[..at] + used[at + 1..end], tolerance)
  }
}

// A slow model of which tools are kept. Each stage tries to drop its tools, weakest first.
fn model_choice(work: Workpiece, reaches: [Reach], tolerance: Int) -> List<Int> {
  var kept = List<Int>(), in_rack = List<List<Int>>()
  for stage in [Use.roughing, Use.finishing, Use.grooving] {
    earlier = kept.map(tool => reaches[tool].surface)
    var own = List<(Int, Int)>()
    for tool, reach in reaches {
      if (reach.tool.use else :finishing) != stage { continue }

      removed = List.filled_by(work.radii.size, column => {
        max(left_by(earlier, column) - reach.surface[column], 0)
      })

      own.push((tool, removed.sum()))
      kept.push(tool)
      in_rack.push(reach.surface)
    }

    for (tool, _) in own.reversed().sorted_by(((_, removed)) => removed) {
      rest = kept.filter(other => other != tool)
      surfaces = rest.map(other => reaches[other].surface)
      if does_the_job(work, in_rack, surfaces, tolerance) { kept = rest }
    }
  }

  kept
}

test "the tools that are kept agree with a slow model" (job: AnyJob) {
  survey = job.survey()
  expect survey.plan.steps.map(step => Int(step.tool)).sorted()
    == model_choice(survey.work, survey.reaches, survey.tolerance).sorted()
}
