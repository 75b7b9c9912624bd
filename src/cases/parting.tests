// Jobs that cut the bar through.
import server/scenarios
import ../main { printed_steps, printed_tables, with_job }
import ./jobs { Part, big_chuck, groove, in_wide_jaws, square, turner }

test "a profile may touch the axis before its end, for a parting cut" with scenarios {
  part = Part {
    radius: 5000,
    length: 20_000,
    chuck: big_chuck(13_000),
    tolerance: 0,
    profile: [(0, 5000), (10_000, 5000), (10_000, 0), (14_000, 0), (14_000, 4000), (20_000, 4000)],
  }

  with_job(part, [turner], () => {
    expect printed_steps() == ["1 turner 26.000000"]
    expect printed_tables().contains("The whole part is reached")
  })
}

// It's parted from z 4 to 7 mm, and has a groove beyond that.
const parted_bar = in_wide_jaws(
  30_000,
  [(0, 10_000), (4000, 10_000), (4000, 0), (7000, 0), (7000, 8000)]
    + groove(15_000, 17_000, 8000, 6000)
    + [(28_000, 8000)],
)

const short_groover = square("groover", 2000, 3500, (0, 9000), use: "grooving")

test "the tool that parts the bar goes last in its stage" with scenarios {
  rack = [
    square("turner", 4000, 14_000, (0, 9000), use: "finishing"),
    square("parting blade", 3000, 12_000, (0, 9000), use: "grooving"),
    short_groover,
  ]

  with_job(parted_bar, rack, () => {
    expect printed_steps() == [
      "1 turner finishing 68.000000",
      "2 groover grooving 14.500000",
      "3 parting blade grooving 13.500000",
    ]
  })
}

test "a step that cuts a piece that has been parted off gets a warning" with scenarios {
  rack = [square("parting blade", 3000, 12_000, (0, 9000), use: "finishing"), short_groover]
  with_job(parted_bar, rack, () => {
    expect printed_steps() == [
      "1 parting blade finishing 92.000000",
      "2 groover grooving 4.000000",
      "Warning: step 2 cuts metal that has been parted off at z 4.000 mm.",
    ]
  })
}
