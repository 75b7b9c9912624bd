import ./samples { bar }

test "leftovers are measured and named" {
  work = bar(9, 9, [(0, 6), (3, 6), (3, 2), (5, 2), (5, 6), (6, 6), (6, 3), (9, 3)])
  expect find(work, [9, 6, 6, 6, 5, 6, 5, 4, 3], 0) == [
    Leftover { kind: :by_chuck, span: Span { start: 0, end: 1 }, thickness: 3, area: 3 },
    Leftover { kind: :groove, span: Span { start: 3, end: 5 }, thickness: 4, area: 7 },
    Leftover { kind: :corner, span: Span { start: 6, end: 8 }, thickness: 2, area: 3 },
  ]
  expect find(work, work.radii, 0) == []
}

test "a groove needs the part to rise on both sides, and the chuck is at z = 0 alone" {
  work = bar(9, 7, [(0, 6), (2, 6), (2, 2), (5, 2), (5, 6), (7, 6)])
  expect find(work, [6, 6, 3, 3, 3, 6, 6], 0).map(leftover => leftover.kind) == [:groove]
  expect find(work, [6, 6, 3, 2, 3, 6, 6], 0).map(leftover => leftover.kind) == [:corner, :corner]
  expect find(work, [6, 7, 2, 2, 2, 6, 7], 0).map(leftover => leftover.kind) == [:corner, :corner]

  // Metal that laps over the rims still lies in a groove.
  expect find(work, [6, 7, 7, 7, 7, 7, 6], 0).map(leftover => leftover.kind) == [:groove]
}

expect Kind.all.map(kind => kind.label) == ["groove", "corner", "by the chuck"]
expect [0, 25, 26, 701, 702].map(index => letters(index)) == ["A", "Z", "AA", "ZZ", "AAA"]
