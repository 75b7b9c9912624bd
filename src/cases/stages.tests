// Tools with uses: the three stages, the allowance, and the table of where each step cuts.
import server/scenarios { CommandResult, read_file, run_command, write_file }
import ../main { printed_tables, with_job }
import ../samples { box }
import ../workpiece { Allowance }
import ./jobs {
  Entry, Part, blades, chuck, groove, grooved_shaft, part_file, pin, rougher, square,
  usual_allowance,
}

const finisher = square("finisher", 3000, 13_000, (0, 12_000), use: "finishing")
const long_blade = square("2 mm blade", 2000, 14_000, (0, 9000), use: "grooving")

const stepped = Part {
  radius: 12_000,
  length: 40_000,
  tolerance: 0,
  allowance: usual_allowance,
  profile: [(0, 12_000), (6000, 12_000), (6000, 10_000)]
    + groove(15_000, 17_500, 10_000, 7000)
    + [(24_000, 10_000), (24_000, 6000), (38_000, 6000)],
}

test "a shaft is roughed, finished and then grooved" with scenarios {
  with_job(stepped, [long_blade, finisher, rougher], () => {
    expect printed_tables() == """
      Each tool by itself
        tool        removes mm²  leaves uncut mm²
        2 mm blade   151.500000          0.000000
        finisher     144.000000          7.500000
        rougher      133.200000         18.300000

      Sequence
        step  tool        use        removes mm²
           1  rougher     roughing    133.200000
           2  finisher    finishing    10.800000
           3  2 mm blade  grooving      7.500000

      Where each step cuts
        step  from z mm  to z mm  down to r mm  removes mm²
           1      6.100   40.000         0.000   133.200000
           2      6.000   38.100         0.000    10.800000
           3     15.000   17.500         7.000     7.500000

      The whole part is reached, to within 0.000 mm.
      """
  })
}

test "a rougher's path and its panel follow the roughed shape" with scenarios {
  with_job(stepped, [long_blade, finisher, rougher], () => {
    path = "z,r\n-6000,20000\n0,12000\n6100,10300\n24100,6300\n38100,-13000\n39999,-13000\n"
    expect run_command("part rack --path rougher") == CommandResult { stdout: path }
    expect run_command("part rack --svg out.svg").exit_code == 0
    expect read_file("out.svg") is some(picture)
      and picture.contains("rougher: leaves 18.300000 mm² uncut")
  })
}

test "allowance that no tool removes is reported as uncut" with scenarios {
  part = Part {
    radius: 12_000,
    length: 30_000,
    tolerance: 0,
    allowance: Allowance { radial: 500, axial: 200 },
    profile: [(0, 12_000), (5000, 12_000), (5000, 8000)]
      + groove(12_000, 18_400, 8000, 5000)
      + [(28_000, 8000)],
  }

  with_job(part, [rougher], () => {
    expect printed_tables() == """
      Each tool by itself
        tool     removes mm²  leaves uncut mm²
        rougher   120.100000         15.100000

      Sequence
        step  tool     use       removes mm²
           1  rougher  roughing   120.100000

      Where each step cuts
        step  from z mm  to z mm  down to r mm  removes mm²
           1      5.200   30.000         0.000   120.100000

      Out of every tool's reach, by more than 0.000 mm
           place   from z mm  to z mm  thickest mm  uncut mm²
        A  corner      5.000   28.200        8.500  15.100000
      """
  })
}

test "only stages with work have steps, and a tool with no use finishes" with scenarios {
  part = Part {
    radius: 10_000,
    length: 20_000,
    tolerance: 0,
    allowance: usual_allowance,
    profile: [(0, 10_000), (5000, 10_000), (5000, 9800), (20_000, 9800)],
  }

  with_job(part, [rougher, long_blade, Entry { ..finisher, use: none }], () => {
    expect printed_tables() == """
      Each tool by itself
        tool        removes mm²  leaves uncut mm²
        rougher        0.000000          3.000000
        2 mm blade     3.000000          0.000000
        finisher       3.000000          0.000000

      Sequence
        step  tool      use        removes mm²
           1  finisher  finishing     3.000000

      Where each step cuts
        step  from z mm  to z mm  down to r mm  removes mm²
           1      5.000   20.000         9.800     3.000000

      The whole part is reached, to within 0.000 mm.
      """
  })
}

test "groovers are compared by the metal that's still there" with scenarios {
  part = Part {
    radius: 12_000,
    length: 30_000,
    tolerance: 0,
    profile: [(0, 12_000), (5000, 12_000), (5000, 6000)]
      + groove(15_000, 17_000, 6000, 4000)
      + [(30_000, 6000)],
  }

  stub = square("stub groover", 2000, 3500, (-4000, 6000), use: "grooving")
  with_job(part, [stub, long_blade, finisher], () => {
    expect printed_tables() == """
      Each tool by itself
        tool          removes mm²  leaves uncut mm²
        stub groover   144.000000         10.000000
        2 mm blade     154.000000          0.000000
        finisher       150.000000          4.000000

      Sequence
        step  tool          use        removes mm²
           1  finisher      finishing   150.000000
           2  stub groover  grooving      4.000000

      Where each step cuts
        step  from z mm  to z mm  down to r mm  removes mm²
           1      5.000   30.000         6.000   150.000000
           2     15.000   17.000         4.000     4.000000

      The whole part is reached, to within 0.000 mm.
      """
  })
}

test "stages don't mix, even to avoid a warning" with scenarios {
  wide = square("wide groover", 4000, 6000, (0, 12_000), use: "grooving")
  slim = square("narrow finisher", 2000, 4000, (-7000, 2000), use: "finishing")
  with_job(grooved_shaft, [wide, slim], () => {
    expect printed_tables() == """
      Each tool by itself
        tool             removes mm²  leaves uncut mm²
        wide groover      130.000000         10.500000
        narrow finisher   133.500000          7.000000

      Sequence
        step  tool             use        removes mm²
           1  narrow finisher  finishing   133.500000
           2  wide groover     grooving      7.000000
        Warning: in step 1, the holder meets uncut stock while cutting from z 24.000 to 27.000 mm.

      Where each step cuts
        step  from z mm  to z mm  down to r mm  removes mm²
           1     12.000   38.000         3.500   133.500000
           2     12.000   19.000         7.000     7.000000

      The whole part is reached, to within 0.000 mm.
      """
  })
}

test "a cut of metal that was within the tolerance isn't listed" with scenarios {
  tapered = Part {
    radius: 600,
    length: 1200,
    chuck: chuck(900, 500, 2000),
    tolerance: 10,
    allowance: Allowance { radial: 40, axial: 15 },
    profile: [(0, 600), (150, 600), (150, 450)]
      + groove(400, 500, 450, 330)
      + [(650, 450), (950, 250), (1100, 250)],
  }

  rack = [
    Entry {
      name: "rougher",
      use: "roughing",
      cutter: [(0, 20), (20, 0), (240, 20), (240, 700), (0, 700)],
      holder: box(0, 700, 400, 1500),
    },
    Entry {
      name: "finisher",
      use: "finishing",
      cutter: [(0, 6), (6, 0), (12, 0), (200, 300), (200, 700), (0, 700)],
      holder: box(0, 700, 300, 1500),
    },
    square("groover", 80, 400, (0, 200), use: "grooving", top: 1500),
  ]

  with_job(tapered, rack, () => {
    expect printed_tables() == """
      Each tool by itself
        tool      removes mm²  leaves uncut mm²
        rougher      0.215340          0.058960
        finisher     0.269852          0.004448
        groover      0.274300          0.000000

      Sequence
        step  tool      use        removes mm²
           1  rougher   roughing      0.215340
           2  finisher  finishing     0.054512
           3  groover   grooving      0.004448

      Where each step cuts
        step  from z mm  to z mm  down to r mm  removes mm²
           1      0.165    1.200         0.000     0.215340
           2      0.150    1.115         0.000     0.054512
           3      0.425    0.500         0.330     0.004418

      The whole part is reached, to within 0.010 mm.
      """
  })
}

test "if no tool has a use, an allowance changes nothing" with scenarios {
  with_job(pin, blades, () => {
    write_file("spare", part_file(Part { ..pin, allowance: usual_allowance }))
    expect run_command("spare rack") == run_command("part rack")
  })
}
