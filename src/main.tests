// Runs the real main on a simulated machine, for the tests in cases/, which has a file for each
// feature.
import server/scenarios { run_command }
import ./cases/jobs { Entry, Part, part_file, tools_file }

// Plays a scene on a machine that has the job in two files, named part and rack.
pub fn with_job(part: Part, rack: [Entry], scene: fn()) {
  (part_json, rack_json) = (part_file(part), tools_file(rack))
  scenarios.run(main, autostart: false, files: [("part", part_json), ("rack", rack_json)], scene)
}

// The report, as far as its areas.
pub fn printed_tables() -> Text {
  result = run_command("part rack")
  expect result.exit_code == 0
  result.stdout.cut_text("\n\nAreas").0
}

// The report's sequence, without its headings.
pub fn printed_steps() -> List<Text> {
  sequence = printed_tables().split_text("\n\n").list()[1]
  sequence.lines()[2..].map(line => line.words().list().join(" "))
}
