import ./samples { AnyTool, AnyWork, bar, blade }

test "a groove that's cut is open, and one that isn't is shaded and lettered" {
  profile = [(0, 7), (2, 7), (2, 3), (5, 3), (5, 7), (9, 7), (9, 5), (10, 5), (10, 7), (16, 7)]
  expect draw(Survey(bar(8, 16, profile), [blade("a", 2, 9, 0)], 0), 16) == """
    What remains:  █ part  ▒ out of reach  · removed
      ················
      ██···████▒██████
      ██···████▒██████
      ██···███████████
      ██···███████████
      ████████████████
      ████████████████
      ████████████████
               A
      chuck   0.016 mm

    """
}

test "something is shaded just when something is out of reach" (work: AnyWork, tool: AnyTool) {
  survey = Survey(work.build(), [tool.build("any")], 1)
  expect (draw(survey).count("▒") > 1) == not survey.leftovers.is_empty()
}
