// These tests run the real main on a simulated machine.
import json
import server/scenarios { CommandResult, read_file, run_command, start_command, write_file }
import ./cases/jobs { Entry, Part, part_file, tools_file }
import ./geometry { Point }
import ./models/path_model { run_rows, warning_line }
import ./models/step_model { fresh_stock }
import ./samples { AnyComb, AnyJob, Small }
import ./tools { Use }

// Plays a scene on a machine that has the job in two files, named part and rack.
pub fn with_job(part: Part, rack: [Entry], scene: fn()) {
  (part_json, rack_json) = (part_file(part), tools_file(rack))
  scenarios.run(main, autostart: false, files: [("part", part_json), ("rack", rack_json)], scene)
}

// The report, as far as its areas.
pub fn printed_tables() -> Text {
  result = run_command("part rack")
  expect result.exit_code == 0
  result.stdout.cut_text("\n\nAreas").0
}

// The report's sequence, without its headings.
pub fn printed_steps() -> List<Text> {
  sequence = printed_tables().split_text("\n\n").list()[1]
  sequence.lines()[2..].map(line => line.words().list().join(" "))
}

// A 10 mm pin from a bar of radius 5 mm, with a groove that's 2 mm wide and one that's 0.5 mm wide.
const pin = """
  \{"stock": \{"radius": 5000, "length": 10000},
   "chuck": \{"jaw_radius": 5000, "jaw_length": 0, "body_radius": 5000},
   "profile": [[0, 4000], [2000, 4000], [2000, 2000], [4000, 2000], [4000, 4000], [7000, 4000],
               [7000, 3000], [7500, 3000], [7500, 4000], [10000, 4000]]}
  """

// Two blades, 3 mm and 1 mm wide.
const blades = """
  \{"tools": [
    \{"name": "wide", "cutter": [[0, 0], [3000, 0], [3000, 4000], [0, 4000]],
     "holder": [[0, 4000], [6000, 4000], [6000, 9000], [0, 9000]]},
    \{"name": "narrow", "cutter": [[0, 0], [1000, 0], [1000, 4000], [0, 4000]],
     "holder": [[0, 4000], [6000, 4000], [6000, 9000], [0, 9000]]}]}
  """

fn with_files(scene: fn()) {
  scenarios.run(main, autostart: false, files: [("pin", pin), ("blades", blades)], scene)
}

test "--path lists one tool's deepest positions" with scenarios {
  with_files(() => {
    // The blade rides on the chuck, drops to the pin, and fits the wide groove from 2000 to 3000.
    // At 9999 it's over the stock's last column, so the path ends there.
    expect run_command("pin blades --path narrow")
      == CommandResult { stdout: "z,r\n-1000,5000\n0,4000\n2000,2000\n3001,4000\n9999,4000\n" }
    expect run_command("pin blades --path other")
      == CommandResult { exit_code: 2, stderr: "lathe: blades: has no tool named other\n" }
    expect run_command("pin blades --path narrow --svg out.svg").exit_code == 2
  })
}

// The owner's shaft is turned down to a radius of 7 mm, and has a deep groove that's 3 mm wide. A
// longer one has a shallow groove too. Of the three holders, only the turner's clears a shoulder.

const groover = """
  \{"name": "groover", "cutter": [[0, 0], [2000, 0], [2000, 4000], [0, 4000]],
   "holder": [[-7000, 4000], [2000, 4000], [2000, 40000], [-7000, 40000]]}
  """

const turner = """
  \{"name": "turner", "cutter": [[0, 0], [4000, 0], [4000, 6000], [0, 6000]],
   "holder": [[0, 6000], [12000, 6000], [12000, 40000], [0, 40000]]}
  """

fn shaft(groove: Int, length: Int) -> Text {
  end = groove + 3000
  deep = "[{groove}, 7000], [{groove}, 3500], [{end}, 3500], [{end}, 7000],"
  shallow = "[35000, 7000], [35000, 6000], [36000, 6000], [36000, 7000],"
  grooves = if length > 38_000 { deep + shallow } else { deep }
  """
    \{"stock": \{"radius": 12000, "length": {length}}, "tolerance": 0,
     "chuck": \{"jaw_radius": 20000, "jaw_length": 15000, "body_radius": 60000},
     "profile": [[0, 12000], [12000, 12000], [12000, 7000], {grooves} [{length}, 7000]]}
    """
}

fn write_job(part: Str, entries: [Str]) {
  write_file("part", part)
  write_file("rack", "\{\"tools\": [{entries.join(",")}]}")
}

// The owner's jobs for tools with uses. Most of the tools are square, with a holder to one side.

fn square(name: Str, use: Str, width: Int, stickout: Int, holder: (Int, Int)) -> Text {
  (left, right) = holder
  """
    \{"name": "{name}", "use": "{use}",
     "cutter": [[0, 0], [{width}, 0], [{width}, {stickout}], [0, {stickout}]],
     "holder": [[{left}, {stickout}], [{right}, {stickout}], [{right}, 40000], [{left}, 40000]]}
    """
}

const rougher = square("rougher", "roughing", 6000, 13_000, (0, 16_000))

fn turned(radius: Int, length: Int, allowance: (Int, Int)?, profile: Str) -> Text {
  field = allowance.map(
    ((radial, axial)) => "\"allowance\": \{\"radial\": {radial}, \"axial\": {axial}},"
  )
  """
    \{"stock": \{"radius": {radius}, "length": {length}}, "tolerance": 0, {field else ""}
     "chuck": \{"jaw_radius": 20000, "jaw_length": 15000, "body_radius": 60000},
     "profile": [{profile}]}
    """
}

// The owner's jobs for --every.

const plain_blade = """
  \{"name": "blade", "cutter": [[0, 0], [2000, 0], [2000, 14000], [0, 14000]],
   "holder": [[0, 14000], [9000, 14000], [9000, 40000], [0, 40000]]}
  """

const taper = "[0, 12000], [6000, 12000], [16000, 7000], [30000, 7000]"

const shouldered = turned(12_000, 30_000, none, """
  [0, 12000], [6250, 12000], [6250, 9437], [15000, 9437], [15000, 6000], [27600, 6000]
  """)

// `rows` has a space between each row and the next.
fn expect_path(options: Str, rows: Str) {
  expect run_command("part rack --path {options}")
    == CommandResult { stdout: "z,r\n{rows.replace(" ", "\n")}\n" }
}

test "--every follows a taper a station at a time" with scenarios {
  with_files(() => {
    write_job(turned(12_000, 32_000, none, taper), [plain_blade])
    expect_path(
      "blade --every 2000",
      "-2000,20000 0,12000 8000,11000 10000,10000 12000,9000 14000,8000 16000,7000 "
        + "30000,-14000 31999,-14000",
    )
  })
}

test "--every doesn't round r, and its stations count from the jaws" with scenarios {
  offset = """
    \{"name": "offset", "cutter": [[1500, 500], [3500, 500], [3500, 14500], [1500, 14500]],
     "holder": [[1500, 14500], [10500, 14500], [10500, 40500], [1500, 40500]]}
    """

  with_files(() => {
    write_job(shouldered, [plain_blade, offset])
    expect_path(
      "blade --every 1000",
      "-2000,20000 0,12000 7000,9437 15000,6000 28000,-14000 29999,-14000",
    )
    expect_path(
      "offset --every 1000",
      "-3500,19500 -1000,11500 5000,8937 14000,5500 27000,-14500 28499,-14500",
    )
    expect_path("blade --every 10000000", "-2000,20000 0,12000 29999,-14000")
  })
}

test "--every keeps a rougher on the roughed shape" with scenarios {
  with_files(() => {
    write_job(turned(12_000, 32_000, (300, 100), taper), [plain_blade, rougher])
    expect_path(
      "rougher --every 2500",
      "-6000,20000 0,12000 7500,11600 10000,10350 12500,9100 15000,7850 17500,7300 31999,-13000",
    )
  })
}

test "--every 1 gives the whole path" with scenarios {
  profile = """
    [0, 12000], [6000, 12000], [6000, 9000], [10000, 9000], [10000, 10000], [18000, 10000],
    [18003, 9997]
    """

  with_files(() => {
    write_job(turned(12_000, 20_000, none, profile), [plain_blade])
    expect_path(
      each("blade --every 1", "blade"),
      "-2000,20000 0,12000 6000,9000 8001,10000 18001,9999 18002,9998 18003,-14000 19999,-14000",
    )
  })
}

test "--every takes a blade out of a groove before the far wall" with scenarios {
  with_files(() => {
    // The blade fits the groove from 2000 to 3000. If it went in at 3000, it would stay too long.
    write_job(pin, [plain_blade.replace("2000", "1000")])
    expect_path("blade --every 500", "-1000,5000 0,4000 2000,2000 3000,4000 9999,4000")
    expect_path("blade --every 2000", "-1000,5000 0,4000 9999,4000")
  })
}

test "--every needs a whole number from 1 to 10,000,000" with scenarios {
  spacing = each("", "0", "-100", "10000001", "99999999999999999999", "2.5", "ten")
  with_files(() => {
    result = run_command("pin blades --path narrow --every {spacing}")
    expect result.exit_code == 2 and result.stdout == "" and result.stderr.contains("--every")
  })
}

test "--every needs --path" with scenarios {
  with_files(() => {
    expect run_command("pin blades --every {each("100", "1", "100 --svg out.svg")}")
      == CommandResult { exit_code: 2, stderr: "lathe: --every needs --path (see --help)\n" }
    expect read_file("out.svg") is none
  })
}

// The owner's jobs for crashes, on a bar with a radius of 10 mm.

fn short_bar(length: Int, profile: Str) -> Text {
  """
    \{"stock": \{"radius": 10000, "length": {length}}, "profile": [{profile}],
     "chuck": \{"jaw_radius": 22000, "jaw_length": 15000, "body_radius": 60000}}
    """
}

fn square_without_use(name: Str, width: Int, stickout: Int, holder: (Int, Int)) -> Text {
  square(name, "finishing", width, stickout, holder).replace(`"use": "finishing",`, "")
}

test "--path warns of a row that goes deeper than the cut needs" with scenarios {
  overhung = square_without_use("blade", 2000, 12_000, (-6000, 2000))
  with_files(() => {
    write_job(short_bar(20_000, "[0, 3000], [10000, 3000]"), [overhung])
    expect printed_steps() == ["1 blade 128.000000"]
    expect run_command("part rack --path blade") == CommandResult {
      stdout: "z,r\n-2000,22000\n0,10000\n6000,3000\n10000,-9000\n16000,-12000\n19999,-12000\n",
      stderr: warning_line(10_000, 11_999, 7000),
    }
  })
}

test "a reader that goes away doesn't lose the warning" with scenarios {
  with_files(() => {
    write_job(shaft(24_000, 38_000), [groover])
    process = start_command("part rack --path groover")
    process.close_output()
    expect process.wait_for_exit(1m) == 141
    expect process.stderr() == warning_line(24_000, 25_000, 500)
  })
}

test "--path warns of metal that --every leaves in the holder's way" with scenarios {
  profile = """
    [0, 10000], [6050, 10000], [6050, 5000], [10000, 5000], [10000, 3000], [13000, 3000],
    [13000, 5000], [20000, 5000]
    """

  with_files(() => {
    write_job(short_bar(20_000, profile), [
      square_without_use("turner", 4000, 14_000, (0, 9000)),
      square("groover", "grooving", 2000, 3500, (-3500, 2000)),
    ])
    expect run_command("part rack --path groover").stderr == ""
    expect run_command("part rack --path groover --every 1000") == CommandResult {
      stdout: "z,r\n-2000,22000\n0,18500\n4000,10000\n7000,6500\n10000,3000\n11000,5000\n19999,5000\n",
      stderr: warning_line(10_000, 10_499, 3500),
    }
  })
}

test "--path starts a tool that has no step from fresh stock" with scenarios {
  rows = "z,r\n-2000,20000\n0,16000\n7000,12000\n12000,8000\n19000,7000\n24000,3500\n25001,7000\n"
    + "37999,7000\n"
  with_files(() => {
    write_job(shaft(24_000, 38_000), [groover, turner, groover.replace("groover", "spare")])
    expect run_command("part rack --path groover") == CommandResult { stdout: rows }
    expect run_command("part rack --path spare")
      == CommandResult { stdout: rows, stderr: warning_line(24_000, 25_000, 500) }
  })
}

fn listed(corners: [Point]) -> Text {
  "[{corners.map(corner => "[{corner.z}, {corner.r}]").join(", ")}]"
}

// Writes the two files that the survey would be made from.
fn write_job_of(survey: Survey) {
  work = survey.work
  part = """
    \{"stock": {json.encode(work.stock)}, "chuck": {json.encode(work.chuck)},
     "allowance": {json.encode(work.allowance)}, "tolerance": {survey.tolerance},
     "profile": {listed(work.profile)}}
    """

  entries: List<Text> = survey.reaches.map(reach => {
    tool = reach.tool
    use = tool.use.map(use => "\"use\": \"{use.name}\",") else ""
    """
      \{"name": "{tool.name}", {use} "cutter": {listed(tool.cutter.corners)},
       "holder": {listed(tool.holder.corners)}}
      """
  })

  write_job(part, [entries.join(",")])
}

// Runs a tool's printed rows on the metal, and expects a warning just where its holder is too deep.
fn expect_model_warnings(survey: Survey, index: Size, spacing: Int, edit metal: [Int]) {
  tool = survey.reaches[index].tool
  result = run_command("part rack --path {tool.name} --every {spacing}")
  expected = run_rows(survey.work, edit metal, tool, result.stdout, survey.tolerance)
  expect result.exit_code == 0 and result.stderr == expected
}

fn run_every_tool(survey: Survey, spacing: Int) {
  write_job_of(survey)
  fresh = fresh_stock(survey.work)
  var metal = copy fresh
  for step in survey.plan.steps {
    expect_model_warnings(survey, step.tool, spacing, edit metal)
  }

  for index in 0..survey.reaches.size {
    metal = copy fresh
    if survey.plan.steps.all(step => step.tool != index) {
      expect_model_warnings(survey, index, spacing, edit metal)
    }
  }
}

test "--path warns just where its rows would put a holder into stock" (job: AnyJob, extra: Small)
    with scenarios {
  with_files(() => run_every_tool(job.survey(), 1 + extra / 2))
}

test "it does so where earlier steps clear the way" (
  job: AnyComb,
  rack_uses: [Use?; 4],
  extra: Small,
) with scenarios {
  with_files(() => run_every_tool(job.survey(rack_uses), 1 + extra / 2))
}
