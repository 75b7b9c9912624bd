import ./samples { AnyJob, AnyTool, AnyWork, bar, blade, pin_by_chuck }

test "a groove that's cut is open, and one that isn't is shaded and lettered" {
  profile = [(0, 7), (2, 7), (2, 3), (5, 3), (5, 7), (9, 7), (9, 5), (10, 5), (10, 7), (16, 7)]
  expect draw(Survey(bar(8, 16, profile), [blade("a", 2, 9, 0)], 0), 16) == """
    What remains:  █ part  ▒ out of reach  · removed
      ················
      ██···████▒██████
      ██···████▒██████
      ██···███████████
      ██···███████████
      ████████████████
      ████████████████
      ████████████████
               A
      chuck   0.016 mm

    """
}

test "each leftover has its own letter, unless the one before is in the way" {
  var profile: List<(Int, Int)> = [(0, 8)]
  for z in [2, 4, 11] { profile.extend([(z, 8), (z, 5), (z + 1, 5), (z + 1, 8)]) }
  profile.push((16, 8))
  survey = Survey(bar(8, 16, profile), [], 0)
  expect labels(survey, 16) == "  A B      C"
  expect labels(survey, 8) == " A   C"
}

test "something is shaded just when something is out of reach" (work: AnyWork, tool: AnyTool) {
  survey = Survey(work.build(), [tool.build("any")], 1)
  expect (draw(survey).count("▒") > 1) == not survey.leftovers.is_empty()
}

test "a sketch whose cells are 0.5 mm by 1 mm, worked out by hand" {
  rows = draw(pin_by_chuck(), 16).lines().map(line => "{line.trim_start()}")
  expect rows[1..21]
    == List.filled(5, "·".repeat(16))
      + List.filled(7, "▒▒▒▒············")
      + List.filled(2, "██████··████████")
      + List.filled(6, "█".repeat(16))
  expect rows[21..] == ["A", "chuck   8.000 mm"]
}

// Each column gets five characters. A height may be off by a row and a micron, since both are
// rounded.
test "each column is shaded just if it's out of reach, and stands as high as its metal" (
  job: AnyJob,
) {
  survey = job.survey()
  (work, width) = (survey.work, 5 * survey.work.stock.length)
  rows = draw(survey, width)
    .lines()
    .filter(line => not line.bytes.any(byte => byte.is_letter()))
    .map(line => line.trim_start().char_list())
  for column, finished in work.radii {
    left = survey.plan.surface[column]
    cells = rows.reversed().map(row => row[5 * column + 2])
    metal = cells.count(symbol => symbol != '·')
    expect cells.has('▒') == (left > finished + survey.tolerance)
    expect cells[metal..].all(symbol => symbol == '·')
    expect (metal * work.stock.radius - left * rows.size).abs() <= work.stock.radius + rows.size
  }
}
