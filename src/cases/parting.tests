// Jobs that cut the bar through.
import server/scenarios
import ../main { printed_steps, printed_tables, with_job }
import ../samples { box }
import ./jobs { Entry, Part, big_chuck, chuck, groove, in_wide_jaws, square, turner }

test "a profile may touch the axis before its end, for a parting cut" with scenarios {
  part = Part {
    radius: 5000,
    length: 20_000,
    chuck: big_chuck(13_000),
    tolerance: 0,
    profile: [(0, 5000), (10_000, 5000), (10_000, 0), (14_000, 0), (14_000, 4000), (20_000, 4000)],
  }

  with_job(part, [turner], () => {
    expect printed_steps() == ["1 turner 26.000000"]
    expect printed_tables().contains("The whole part is reached")
  })
}

// It's parted from z 4 to 7 mm, and has a groove beyond that.
const parted_bar = in_wide_jaws(
  30_000,
  [(0, 10_000), (4000, 10_000), (4000, 0), (7000, 0), (7000, 8000)]
    + groove(15_000, 17_000, 8000, 6000)
    + [(28_000, 8000)],
)

const short_groover = square("groover", 2000, 3500, (0, 9000), use: "grooving")

test "the tool that parts the bar goes last in its stage" with scenarios {
  rack = [
    square("turner", 4000, 14_000, (0, 9000), use: "finishing"),
    square("parting blade", 3000, 12_000, (0, 9000), use: "grooving"),
    short_groover,
  ]

  with_job(parted_bar, rack, () => {
    expect printed_steps() == [
      "1 turner finishing 68.000000",
      "2 groover grooving 14.500000",
      "3 parting blade grooving 13.500000",
    ]
  })
}

test "a step that cuts a piece that has been parted off gets a warning" with scenarios {
  rack = [square("parting blade", 3000, 12_000, (0, 9000), use: "finishing"), short_groover]
  with_job(parted_bar, rack, () => {
    expect printed_steps() == [
      "1 parting blade finishing 92.000000",
      "2 groover grooving 4.000000",
      "Warning: step 2 cuts metal that has been parted off at z 4.000 mm.",
    ]
  })
}

test "a step's holder warning comes before its parting warning" with scenarios {
  profile = [(0, 3000)]
    + groove(3000, 4000, 3000, 2000)
    + groove(9000, 12_000, 3000, 0)
    + groove(18_000, 19_000, 3000, 2000)
    + groove(24_000, 24_500, 3000, 2500)
    + [(30_000, 3000)]
  rack = [
    square("parting blade", 3000, 12_000, (-2000, 3000), use: "finishing"),
    square("groover", 1000, 2000, (-3000, 1000), use: "grooving"),
  ]

  with_job(Part { ..in_wide_jaws(30_000, profile), tolerance: 0 }, rack, () => {
    expect printed_tables() == """
      Each tool by itself
        tool           removes mm²  leaves uncut mm²
        parting blade   205.000000         16.250000
        groover         197.000000         24.250000

      Sequence
        step  tool           use        removes mm²
           1  parting blade  finishing   205.000000
           2  groover        grooving      2.000000
        Warning: in step 2, the holder meets uncut stock while cutting from z 3.000 to 4.000 mm.
        Warning: step 2 cuts metal that has been parted off at z 9.000 mm.

      Where each step cuts
        step  from z mm  to z mm  down to r mm  removes mm²
           1      2.000   30.000         0.000   205.000000
           2      3.000    4.000         2.000     1.000000
           2     18.000   19.000         2.000     1.000000

      Out of every tool's reach, by more than 0.000 mm
           place         from z mm  to z mm  thickest mm  uncut mm²
        A  by the chuck      0.000    2.000        7.000  14.000000
        B  groove           24.000   24.500        0.500   0.250000
      """
  })
}

test "a V that touches the axis at one point doesn't part the bar" with scenarios {
  part = Part {
    radius: 300,
    length: 1500,
    chuck: chuck(500, 400, 900),
    tolerance: 10,
    profile: [(0, 300), (200, 300), (350, 0), (500, 300)]
      + groove(900, 1000, 300, 200)
      + [(1500, 300)],
  }

  vee = Entry {
    name: "vee",
    use: "finishing",
    cutter: [(0, 0), (200, 400), (-200, 400)],
    holder: box(-200, 400, 200, 900),
  }

  with_job(part, [vee, square("groover", 100, 150, (0, 200), use: "grooving", top: 900)], () => {
    expect printed_tables() == """
      Each tool by itself
        tool     removes mm²  leaves uncut mm²
        vee         0.049800          0.004900
        groover     0.046288          0.008412

      Sequence
        step  tool     use        removes mm²
           1  vee      finishing     0.049800
           2  groover  grooving      0.004900

      Where each step cuts
        step  from z mm  to z mm  down to r mm  removes mm²
           1      0.201    0.499         0.002     0.044700
           1      0.900    1.000         0.200     0.005100
           2      0.900    0.949         0.200     0.002450
           2      0.951    1.000         0.200     0.002450

      The whole part is reached, to within 0.010 mm.
      """
  })
}
