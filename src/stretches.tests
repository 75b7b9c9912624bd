test "thin metal joins a stretch, and bare metal ends it" {
  expect find([1, 2, 1, 3, 1, 0, 2, 0, 1], List.filled(9, 0), 1)
    == [Span { start: 1, end: 4 }, Span { start: 6, end: 7 }]
}

test "a value that isn't above the limit ends a run" {
  expect runs_above([1, 2, 1, 3, 2, 0, 2], 1)
    == [Span { start: 1, end: 2 }, Span { start: 3, end: 5 }, Span { start: 6, end: 7 }]
}
