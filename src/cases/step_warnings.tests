// The report's holder warnings, and how tools are ordered and chosen to avoid them.
import server/scenarios { read_file, run_command }
import ../main { printed_steps, printed_tables, with_job }
import ./jobs {
  Part, chuck, groove, grooved_shaft, groover, in_wide_jaws, pin, shaft, square, turner,
}

const overhung = square("overhung", 1000, 500, (-300, 1000), top: 9000)

test "the report warns of a holder that would meet uncut stock by the chuck" with scenarios {
  warning = "in step 1, the holder meets uncut stock while cutting from z 0.300 to 0.600 mm."
  with_job(Part { ..pin, radius: 6000, chuck: chuck(6000, 0, 6000) }, [overhung], () => {
    expect printed_tables().contains(warning)
  })
}

// The holder fits into the pin's wide groove, over a ledge that the blade can't get to.
test "the report warns of a holder that would meet uncut stock in a groove" with scenarios {
  with_job(pin, [overhung], () => {
    expect printed_tables().contains("while cutting from z 2.300 to 2.600 mm.")
  })
}

test "an overhanging holder that meets no stock gets no warning" with scenarios {
  profile = [(0, 4000)] + groove(7000, 7500, 4000, 3000) + [(10_000, 4000)]
  with_job(Part { ..pin, profile }, [overhung], () => {
    expect not printed_tables().contains("Warning")
  })
}

test "a groover waits until the turner has cleared the way for its holder" with scenarios {
  with_job(grooved_shaft, [groover, turner], () => {
    expect run_command("part rack --svg out.svg").stdout.cut_text("What remains").0 == """
      Each tool by itself
        tool     removes mm²  leaves uncut mm²
        groover   133.500000          7.000000
        turner    130.000000         10.500000

      Sequence
        step  tool     removes mm²
           1  turner    130.000000
           2  groover    10.500000

      The whole part is reached, to within 0.000 mm.

      Areas of the half section, in mm²
        stock            456.000000
        removed          140.500000
        remaining        315.500000
          finished part  315.500000
          uncut            0.000000


      """
    expect read_file("out.svg") is some(picture)
      and picture.contains("step 1, turner: 130.000000 mm²")
      and picture.contains("step 2, groover: 10.500000 mm²")
  })
}

const shallow_groove = groove(35_000, 36_000, 7000, 6000)
const twice_grooved = shaft(44_000, groove(24_000, 27_000, 7000, 3500) + shallow_groove)
const narrow = square("narrow", 1000, 2000, (-3000, 4000))

test "of the tools that get no warning, the one that removes most goes next" with scenarios {
  with_job(twice_grooved, [narrow, groover, turner], () => {
    expect printed_steps() == ["1 turner 160.000000", "2 groover 10.500000", "3 narrow 1.000000"]
  })
}

test "if every tool would get a warning, the one that removes most goes next" with scenarios {
  with_job(twice_grooved, [groover, narrow], () => {
    expect printed_steps() == [
      "1 groover 163.500000",
      "2 narrow 5.000000",
      "Warning: in step 1, the holder meets uncut stock while cutting from z 24.000 to 27.000 mm.",
    ]
  })
}

test "a tool that gets a warning in any order goes after one that gets none" with scenarios {
  part = shaft(44_000, groove(20_000, 23_000, 7000, 3500) + shallow_groove)
  with_job(part, [groover, square("narrow", 1000, 3000, (-4000, 4000))], () => {
    expect printed_steps() == [
      "1 narrow 162.000000",
      "2 groover 5.500000",
      "Warning: in step 2, the holder meets uncut stock while cutting from z 20.000 to 23.000 mm.",
    ]
  })
}

// These two remove the same metal, but only the long one keeps its holder above the stock.
const stubby = square("stubby", 2000, 3000, (-3000, 2000))
const long = square("long", 2000, 8000, (-3000, 2000))

test "a tool that gets no warning is chosen over one that does the same job" with scenarios {
  rack = each([stubby, long], [long, stubby])
  with_job(in_wide_jaws(20_000, [(0, 3000), (20_000, 3000)]), rack, () => {
    expect printed_steps() == ["1 long 119.000000"]
  })
}

test "the second choice is used if it has fewer warnings, though it has some" with scenarios {
  part = in_wide_jaws(20_000, [(0, 3000)] + groove(4000, 5000, 3000, 2000) + [(20_000, 3000)])
  with_job(part, [stubby, long, square("narrow", 1000, 2000, (-4000, 1000))], () => {
    expect printed_steps() == [
      "1 long 119.000000",
      "2 narrow 1.000000",
      "Warning: in step 2, the holder meets uncut stock while cutting from z 4.000 to 5.000 mm.",
    ]
  })
}
