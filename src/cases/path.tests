// The rows of `--path`, with and without `--every`.
import server/scenarios { CommandResult, read_file, run_command }
import ../main { with_job }
import ../samples { box }
import ./jobs { Entry, Part, blades, pin, rougher, square, usual_allowance }

test "--path lists one tool's deepest positions" with scenarios {
  with_job(pin, blades, () => {
    // The blade rides on the chuck, drops to the pin, and fits the wide groove from 2000 to 3000.
    // At 9999 it's over the stock's last column, so the path ends there.
    expect run_command("part rack --path narrow")
      == CommandResult { stdout: "z,r\n-1000,5000\n0,4000\n2000,2000\n3001,4000\n9999,4000\n" }
    expect run_command("part rack --path other")
      == CommandResult { exit_code: 2, stderr: "lathe: rack: has no tool named other\n" }
    expect run_command("part rack --path narrow --svg out.svg").exit_code == 2
  })
}

test "--path needs a tool's name in the right case" with scenarios {
  with_job(pin, blades, () => {
    expect run_command("part rack --path Narrow")
      == CommandResult { exit_code: 2, stderr: "lathe: rack: has no tool named Narrow\n" }
  })
}

// `rows` has a space between each row and the next.
fn expect_path(options: Str, rows: Str) {
  expect run_command("part rack --path {options}")
    == CommandResult { stdout: "z,r\n{rows.replace(" ", "\n")}\n" }
}

const plain_blade = square("blade", 2000, 14_000, (0, 9000))

const tapered = Part {
  radius: 12_000,
  length: 32_000,
  tolerance: 0,
  profile: [(0, 12_000), (6000, 12_000), (16_000, 7000), (30_000, 7000)],
}

test "--every follows a taper a station at a time" with scenarios {
  with_job(tapered, [plain_blade], () => {
    expect_path(
      "blade --every 2000",
      "-2000,20000 0,12000 8000,11000 10000,10000 12000,9000 14000,8000 16000,7000 "
        + "30000,-14000 31999,-14000",
    )
  })
}

test "--every doesn't round r, and its stations count from the jaws" with scenarios {
  shouldered = Part {
    radius: 12_000,
    length: 30_000,
    tolerance: 0,
    profile: [(0, 12_000), (6250, 12_000), (6250, 9437), (15_000, 9437)]
      + [(15_000, 6000), (27_600, 6000)],
  }

  // This is the plain blade, drawn away from its origin.
  offset = Entry {
    name: "offset",
    cutter: box(1500, 500, 3500, 14_500),
    holder: box(1500, 14_500, 10_500, 40_500),
  }

  with_job(shouldered, [plain_blade, offset], () => {
    expect_path(
      "blade --every 1000",
      "-2000,20000 0,12000 7000,9437 15000,6000 28000,-14000 29999,-14000",
    )
    expect_path(
      "offset --every 1000",
      "-3500,19500 -1000,11500 5000,8937 14000,5500 27000,-14500 28499,-14500",
    )
    expect_path("blade --every 10000000", "-2000,20000 0,12000 29999,-14000")
  })
}

test "--every keeps a rougher on the roughed shape" with scenarios {
  with_job(Part { ..tapered, allowance: usual_allowance }, [plain_blade, rougher], () => {
    expect_path(
      "rougher --every 2500",
      "-6000,20000 0,12000 7500,11600 10000,10350 12500,9100 15000,7850 17500,7300 31999,-13000",
    )
  })
}

test "--every 1 gives the whole path" with scenarios {
  part = Part {
    radius: 12_000,
    length: 20_000,
    tolerance: 0,
    profile: [(0, 12_000), (6000, 12_000), (6000, 9000), (10_000, 9000), (10_000, 10_000)]
      + [(18_000, 10_000), (18_003, 9997)],
  }

  with_job(part, [plain_blade], () => {
    expect_path(
      each("blade --every 1", "blade"),
      "-2000,20000 0,12000 6000,9000 8001,10000 18001,9999 18002,9998 18003,-14000 19999,-14000",
    )
  })
}

// The blade fits the groove from 2000 to 3000. If it went in at 3000, it would stay too long.
test "--every takes a blade out of a groove before the far wall" with scenarios {
  with_job(pin, [square("blade", 1000, 14_000, (0, 9000))], () => {
    expect_path("blade --every 500", "-1000,5000 0,4000 2000,2000 3000,4000 9999,4000")
    expect_path("blade --every 2000", "-1000,5000 0,4000 9999,4000")
  })
}

test "--every needs a whole number from 1 to 10,000,000" with scenarios {
  spacing = each("", "0", "-100", "10000001", "99999999999999999999", "2.5", "ten")
  with_job(pin, blades, () => {
    result = run_command("part rack --path narrow --every {spacing}")
    expect result.exit_code == 2 and result.stdout == "" and result.stderr.contains("--every")
  })
}

test "--every needs --path" with scenarios {
  with_job(pin, blades, () => {
    expect run_command("part rack --every {each("100", "1", "100 --svg out.svg")}")
      == CommandResult { exit_code: 2, stderr: "lathe: --every needs --path (see --help)\n" }
    expect read_file("out.svg") is none
  })
}
