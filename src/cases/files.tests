// Which input files are refused, and how. input.tests has more of the messages.
import server/scenarios { CommandResult, read_file, run_command }
import ../main { with_job }
import ./jobs { Entry, Part, blades, chuck, groove, in_wide_jaws, pin, square }

fn refusal(message: Str) -> CommandResult {
  CommandResult { exit_code: 2, stderr: "lathe: {message}\n" }
}

test "a mistake in a part is named, and exits with 2" with scenarios {
  var fat = copy pin
  fat.profile[0] = (0, 5001)
  with_job(fat, blades, () => {
    expect run_command("part rack") == refusal("part: profile[0]: is outside the stock")
  })
}

test "a profile that runs backward by a micron is refused" with scenarios {
  profile: List<(Int, Int)> = [(0, 10_000), (4000, 10_000), (3999, 6000), (18_000, 6000)]
  with_job(in_wide_jaws(20_000, profile), blades, () => {
    expect run_command("part rack")
      == refusal("part: profile[2]: z is less than at the point before")
  })
}

test "a missing file or operand exits with 2" with scenarios {
  with_job(pin, blades, () => {
    expect run_command("part x") == refusal("x: no such file or folder")
    expect run_command("part").exit_code == 2
  })
}

test "an unknown use is refused" with scenarios {
  rack = [
    square("finisher", 3000, 13_000, (0, 12_000), use: "finishing"),
    square("rougher", 6000, 13_000, (0, 16_000), use: "rough"),
  ]

  with_job(pin, rack, () => {
    expect run_command("part rack")
      == refusal("rack: tools[1].use: must be roughing, finishing or grooving")
  })
}

// A bar with a groove that's 0.5 mm wide, and a 2 mm groover that can't enter it.
const slotted = Part {
  radius: 5000,
  length: 12_000,
  chuck: chuck(6000, 8000, 8000),
  tolerance: 10,
  profile: [(0, 5000)] + groove(6000, 6500, 5000, 3000) + [(12_000, 5000)],
}

const blunt = square("groover", 2000, 3500, (0, 9000))

test "a cutter with a slanted line of no thickness is refused" with scenarios {
  spiked = Entry {
    ..blunt,
    cutter: [(0, 0), (1000, 0), (1001, -3000), (1000, 0), (2000, 0), (2000, 3500), (0, 3500)],
  }

  with_job(slotted, [spiked], () => {
    expect run_command(each("part rack", "part rack --svg out.svg"))
      == refusal("rack: tools[0].cutter: doubles back at [1000, 0]")
    expect read_file("out.svg") is none
  })
}

test "a holder that doubles back is refused, whichever tool --path names" with scenarios {
  pinned = Entry {
    ..blunt,
    name: "pinned",
    holder: [(0, 3500), (9000, 3500), (9000, -1000), (9000, 40_000), (0, 40_000)],
  }

  with_job(slotted, [blunt, pinned], () => {
    expect run_command("part rack --path {each("pinned", "groover")}")
      == refusal("rack: tools[1].holder: doubles back at [9000, -1000]")
  })
}

test "repeated corners, a corner midway along a side and sides that cross are fine" with scenarios {
  small = Part {
    radius: 10,
    length: 12,
    chuck: chuck(12, 8, 20),
    tolerance: 0,
    profile: [(0, 10)] + groove(4, 8, 10, 6) + [(12, 10)],
  }

  odd = Entry {
    name: "odd",
    cutter: [(0, 0), (1, 0), (3, 0), (3, 0), (3, 5), (0, 5), (0, 0)],
    holder: [(0, 5), (6, 5), (0, 15), (6, 15)],
  }

  with_job(small, [odd], () => {
    expect run_command("part rack --path odd")
      == CommandResult { stdout: "z,r\n-3,12\n0,10\n4,6\n6,10\n11,10\n" }
  })
}
