// What the report says of each tool, of the places that are out of reach, and of the areas.
import server/scenarios { CommandResult, run_command, start_command }
import ../input
import ../main { printed_tables, with_job }
import ../sketch
import ../survey { Survey }
import ./jobs { Part, big_chuck, blades, groove, part_file, pin, square, tools_file }

test "the report on a pin, whose areas were worked out by hand" with scenarios {
  expected = """
    Each tool by itself
      tool    removes mm²  leaves uncut mm²
      wide      10.000000          4.500000
      narrow    14.000000          0.500000

    Sequence
      step  tool    removes mm²
         1  narrow    14.000000

    Out of every tool's reach, by more than 0.001 mm
         place   from z mm  to z mm  thickest mm  uncut mm²
      A  groove      7.000    7.500        1.000   0.500000

    Areas of the half section, in mm²
      stock            50.000000
      removed          14.000000
      remaining        36.000000
        finished part  35.500000
        uncut           0.500000

    """

  job = input.read_job(part_file(pin))
  drawing = sketch.draw(Survey(job.work, input.read_tools(tools_file(blades)), job.tolerance))
  with_job(pin, blades, () => {
    expect run_command("part rack") == CommandResult { stdout: "{expected}\n{drawing}" }
  })
}

test "a part that can be finished says so" with scenarios {
  grooves = groove(2000, 4000, 4000, 2000) + groove(7000, 8000, 4000, 3000)
  with_job(Part { ..pin, profile: [(0, 4000)] + grooves + [(10_000, 4000)] }, blades, () => {
    expect printed_tables().contains("The whole part is reached, to within 0.001 mm.")
  })
}

test "with no tools, all of the stock remains" with scenarios {
  with_job(pin, [], () => {
    expect run_command("part rack").stdout.contains("remaining        50.000000")
  })
}

test "a reader that goes away ends the tool with 141" with scenarios {
  with_job(pin, blades, () => {
    process = start_command("part rack")
    process.close_output()
    expect process.wait_for_exit(1m) == 141
  })
}
