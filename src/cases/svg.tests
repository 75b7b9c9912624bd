// What `--svg` saves, and where. What the picture shows is tested in drawing.tests.
import server/scenarios { CommandResult, read_file, run_command }
import ../drawing
import ../input
import ../main { with_job }
import ../report
import ../samples { box }
import ../survey { Survey }
import ./jobs { Entry, Part, blades, chuck, groove, part_file, pin, tools_file }

test "--svg saves a picture, but never over an input" with scenarios {
  with_job(pin, blades, () => {
    expect run_command("part rack --svg out.svg") == run_command("part rack")
    expect read_file("out.svg") is some(picture)
      and picture.contains("A: at z 7.000, 1.000 mm thick")
    expect run_command("part rack --svg ./part").exit_code == 2
    expect read_file("part") == part_file(pin)
    expect run_command("part rack --svg missing/out.svg").exit_code == 3
  })
}

test "--svg overwrites neither input" with scenarios {
  target = each("part", "rack")
  with_job(pin, blades, () => {
    message = "lathe: {target}: is an input, so it won't be overwritten\n"
    expect run_command("part rack --svg {target}")
      == CommandResult { exit_code: 2, stderr: message }
    expect read_file("part") == part_file(pin) and read_file("rack") == tools_file(blades)
  })
}

test "the report and the picture are of the files' part, tools and tolerance" with scenarios {
  survey = Survey(input.read_job(part_file(pin)).work, input.read_tools(tools_file(blades)), 1000)
  with_job(Part { ..pin, tolerance: 1000 }, blades, () => {
    expect run_command("part rack --svg out.svg") == CommandResult { stdout: report.text(survey) }
    expect read_file("out.svg") == drawing.svg(survey)
  })
}

// Each groove is as deep as it's wide, and so is each blade, so only its own blade can finish it.
test "a sequence can need more tools than the picture has listed colors" with scenarios {
  var profile: List<(Int, Int)> = [(0, 10)], rack = List<Entry>()
  for size in 1..=8 {
    profile.append(groove(10 * size, 11 * size, 10, 10 - size))
    holder: List<(Int, Int)> = [(-20, size), (20, size), (0, 20)]
    rack.push(Entry { name: "blade {size}", cutter: box(0, 0, size, size), holder })
  }

  profile.push((90, 10))
  comb = Part { radius: 10, length: 90, chuck: chuck(10, 0, 10), tolerance: 0, profile }
  with_job(comb, rack, () => {
    printed = run_command("part rack --svg out.svg").stdout
    expect printed.contains("The whole part is reached") and printed.contains("     8  blade")
    expect read_file("out.svg") is some(picture) and picture.contains("step 8, blade")
  })
}
