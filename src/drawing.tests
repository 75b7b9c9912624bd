import ./samples { AnyTool, AnyWork, bar, blade }

test "a tool's name can't break the picture" {
  picture = svg(Survey(bar(8, 4, [(0, 7), (4, 7)]), [blade("<b> & co", 2, 9, 0)], 0))
  expect picture.contains("step 1, &lt;b&gt; &amp; co: 0.000004 mm²")
    and not picture.contains("<b>")
}

test "each leftover gets a ring and a close-up, and each tool a panel" (
  work: AnyWork,
  rack: [AnyTool; 2],
) {
  survey = Survey(work.build(), rack.map(tool => tool.build("any")), 0)
  picture = svg(survey)
  expect picture.count("<circle") == survey.leftovers.size
  expect picture.count("<svg x=") == 1 + survey.leftovers.size + 2
}
