// What the report says of each tool, of the places that are out of reach, and of the areas.
import server/scenarios { CommandResult, run_command, start_command }
import ../input
import ../main { printed_tables, with_job }
import ../sketch
import ../survey { Survey }
import ./jobs { Part, big_chuck, blades, groove, in_wide_jaws, part_file, pin, square, tools_file }

test "the report on a pin, whose areas were worked out by hand" with scenarios {
  expected = """
    Each tool by itself
      tool    removes mm²  leaves uncut mm²
      wide      10.000000          4.500000
      narrow    14.000000          0.500000

    Sequence
      step  tool    removes mm²
         1  narrow    14.000000

    Out of every tool's reach, by more than 0.001 mm
         place   from z mm  to z mm  thickest mm  uncut mm²
      A  groove      7.000    7.500        1.000   0.500000

    Areas of the half section, in mm²
      stock            50.000000
      removed          14.000000
      remaining        36.000000
        finished part  35.500000
        uncut           0.500000

    """

  job = input.read_job(part_file(pin))
  drawing = sketch.draw(Survey(job.work, input.read_tools(tools_file(blades)), job.tolerance))
  with_job(pin, blades, () => {
    expect run_command("part rack") == CommandResult { stdout: "{expected}\n{drawing}" }
  })
}

test "a part that can be finished says so" with scenarios {
  grooves = groove(2000, 4000, 4000, 2000) + groove(7000, 8000, 4000, 3000)
  with_job(Part { ..pin, profile: [(0, 4000)] + grooves + [(10_000, 4000)] }, blades, () => {
    expect printed_tables().contains("The whole part is reached, to within 0.001 mm.")
  })
}

test "with no tools, all of the stock remains" with scenarios {
  with_job(pin, [], () => {
    expect run_command("part rack").stdout.contains("remaining        50.000000")
  })
}

test "a reader that goes away ends the tool with 141" with scenarios {
  with_job(pin, blades, () => {
    process = start_command("part rack")
    process.close_output()
    expect process.wait_for_exit(1m) == 141
  })
}

test "with no tools, every place that needs cutting is listed" with scenarios {
  profile = [(0, 10_000)]
    + groove(4000, 7000, 10_000, 6000)
    + [(12_000, 10_000), (12_000, 7000), (18_000, 7000)]
  with_job(Part { ..in_wide_jaws(20_000, profile), tolerance: 0 }, [], () => {
    expect printed_tables() == """
      There are no tools.

      No tool removes more than the tolerance.

      Out of every tool's reach, by more than 0.000 mm
           place   from z mm  to z mm  thickest mm  uncut mm²
        A  groove      4.000    7.000        4.000  12.000000
        B  corner     12.000   20.000       10.000  38.000000
      """
  })
}

test "metal within the tolerance joins two grooves into one place" with scenarios {
  part = Part {
    radius: 8000,
    length: 20_000,
    chuck: big_chuck(22_000),
    tolerance: 100,
    profile: [(0, 8000), (3000, 8000), (3000, 6000), (4000, 6000), (4000, 7900)]
      + [(4500, 7900), (4500, 6500), (5500, 6500), (5500, 8000)]
      + groove(9000, 10_000, 8000, 7000)
      + [(14_000, 8000), (14_000, 5000), (20_000, 5000)],
  }

  with_job(part, [square("blade", 3000, 6000, (0, 9000))], () => {
    expect printed_tables() == """
      Each tool by itself
        tool   removes mm²  leaves uncut mm²
        blade    18.000000          4.550000

      Sequence
        step  tool   removes mm²
           1  blade    18.000000

      Out of every tool's reach, by more than 0.100 mm
           place   from z mm  to z mm  thickest mm  uncut mm²
        A  groove      3.000    5.500        2.000   3.550000
        B  groove      9.000   10.000        1.000   1.000000
      """
  })
}
