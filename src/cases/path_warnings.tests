// The warnings that `--path` gives where its rows put a holder into stock.
import server/scenarios { CommandResult, run_command, start_command }
import ../geometry { Point }
import ../main { printed_steps, with_job }
import ../models/path_model { run_rows, warning_line }
import ../models/step_model { fresh_stock }
import ../samples { AnyComb, AnyJob, Small }
import ../survey { Survey }
import ../tools { Use }
import ./jobs { Entry, Part, chuck, groove, grooved_shaft, groover, in_wide_jaws, square, turner }

test "--path warns of a row that goes deeper than the cut needs" with scenarios {
  overhung = square("blade", 2000, 12_000, (-6000, 2000))
  with_job(in_wide_jaws(20_000, [(0, 3000), (10_000, 3000)]), [overhung], () => {
    expect printed_steps() == ["1 blade 128.000000"]
    expect run_command("part rack --path blade") == CommandResult {
      stdout: "z,r\n-2000,22000\n0,10000\n6000,3000\n10000,-9000\n16000,-12000\n19999,-12000\n",
      stderr: warning_line(10_000, 11_999, 7000),
    }
  })
}

test "--path warns once for each groove where its holder is beyond the tolerance" with scenarios {
  part = Part {
    radius: 600,
    length: 2000,
    chuck: chuck(1100, 400, 2000),
    tolerance: 10,
    profile: [(0, 200)]
      + groove(650, 780, 200, 150)
      + groove(850, 950, 200, 190)
      + groove(1000, 1150, 200, 80)
      + [(2000, 200)],
  }

  rows = "z,r\n-100,1600\n200,700\n600,200\n650,150\n681,200\n850,190\n851,200\n1000,80\n"
    + "1051,200\n1999,200\n"
  warnings = warning_line(650, 680, 50) + warning_line(1000, 1050, 120)
  with_job(part, [square("blade", 100, 400, (-600, 100), top: 1500)], () => {
    expect run_command("part rack --path blade") == CommandResult { stdout: rows, stderr: warnings }
  })
}

test "a reader that goes away doesn't lose --path's warning" with scenarios {
  with_job(grooved_shaft, [groover], () => {
    process = start_command("part rack --path groover")
    process.close_output()
    expect process.wait_for_exit(1m) == 141
    expect process.stderr() == warning_line(24_000, 25_000, 500)
  })
}

test "--path warns of metal that --every leaves in the holder's way" with scenarios {
  profile = [(0, 10_000), (6050, 10_000), (6050, 5000)]
    + groove(10_000, 13_000, 5000, 3000)
    + [(20_000, 5000)]
  rack = [
    square("turner", 4000, 14_000, (0, 9000)),
    square("groover", 2000, 3500, (-3500, 2000), use: "grooving"),
  ]

  with_job(in_wide_jaws(20_000, profile), rack, () => {
    expect run_command("part rack --path groover").stderr == ""
    expect run_command("part rack --path groover --every 1000") == CommandResult {
      stdout: "z,r\n-2000,22000\n0,18500\n4000,10000\n7000,6500\n10000,3000\n11000,5000\n19999,5000\n",
      stderr: warning_line(10_000, 10_499, 3500),
    }
  })
}

test "--path starts a tool that has no step from fresh stock" with scenarios {
  rows = "z,r\n-2000,20000\n0,16000\n7000,12000\n12000,8000\n19000,7000\n24000,3500\n25001,7000\n"
    + "37999,7000\n"

  with_job(grooved_shaft, [groover, turner, Entry { ..groover, name: "spare" }], () => {
    expect run_command("part rack --path groover") == CommandResult { stdout: rows }
    expect run_command("part rack --path spare")
      == CommandResult { stdout: rows, stderr: warning_line(24_000, 25_000, 500) }
  })
}

fn pairs(points: [Point]) -> List<(Int, Int)> { points.map(point => (Int(point.z), Int(point.r))) }

// Plays a scene with the two files that the survey would be made from.
fn with_job_of(survey: Survey, scene: fn()) {
  work = survey.work
  part = Part {
    radius: work.stock.radius,
    length: work.stock.length,
    chuck: work.chuck,
    tolerance: survey.tolerance,
    allowance: work.allowance,
    profile: pairs(work.profile),
  }

  rack = survey.reaches.map(reach => Entry {
    name: reach.tool.name,
    use: reach.tool.use.map(use => "{use.name}"),
    cutter: pairs(reach.tool.cutter.corners),
    holder: pairs(reach.tool.holder.corners),
  })

  with_job(part, rack, scene)
}

// Runs a tool's printed rows on the metal, and expects a warning just where its holder is too deep.
fn expect_model_warnings(survey: Survey, index: Size, spacing: Int, edit metal: [Int]) {
  tool = survey.reaches[index].tool
  result = run_command("part rack --path {tool.name} --every {spacing}")
  expected = run_rows(survey.work, edit metal, tool, result.stdout, survey.tolerance)
  expect result.exit_code == 0 and result.stderr == expected
}

// The steps run in turn on one bar, and each other tool on a bar of its own.
fn run_every_tool(survey: Survey, spacing: Int) {
  with_job_of(survey, () => {
    var metal = fresh_stock(survey.work)
    for step in survey.plan.steps {
      expect_model_warnings(survey, step.tool, spacing, edit metal)
    }

    for index in 0..survey.reaches.size {
      if survey.plan.steps.any(step => step.tool == index) { continue }

      metal = fresh_stock(survey.work)
      expect_model_warnings(survey, index, spacing, edit metal)
    }
  })
}

test "--path warns just where its rows would put a holder into stock" (job: AnyJob, extra: Small)
    with scenarios {
  run_every_tool(job.survey(), 1 + extra / 2)
}

test "--path's warnings allow for the stock that earlier steps have cleared" (
  job: AnyComb,
  rack_uses: [Use?; 4],
  extra: Small,
) with scenarios {
  run_every_tool(job.survey(rack_uses), 1 + extra / 2)
}
