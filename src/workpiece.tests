import ./samples { bar, points }

test "a shoulder is exact, and there's no part past the profile's end" {
  expect bar(9, 6, [(0, 5), (2, 5), (2, 3), (4, 3)]).radii == [5, 5, 3, 3, 0, 0]
}

test "a taper is rounded outward" {
  expect bar(9, 4, [(0, 1), (4, 3)]).radii == [2, 2, 3, 3]
  expect bar(9, 3, [(0, 8), (3, 0)]).radii == [8, 6, 3]
}

test "a column has the radius of the body, the jaws or the part" {
  chuck = Chuck { jaw_radius: 7, jaw_length: 2, body_radius: 20 }
  work = Workpiece(points([(0, 3), (1, 3)]), Stock { radius: 5, length: 2 }, chuck)
  expect [-900, -3, -2, -1, 0, 1, 2].map(column => Int(work.radius_at(column)))
    == [20, 20, 7, 7, 3, 0, 0]
}

test "a part that can't be turned from this bar is refused" {
  expect bar(5, 5, []) fails Mistake.no_length
  expect bar(5, 5, [(0, 1), (0, 4)]) fails Mistake.no_length
  expect bar(5, 5, [(1, 1), (3, 1)]) fails Mistake.not_at_jaws
  expect bar(5, 5, [(0, 1), (3, 1), (2, 2)]) fails Mistake.runs_backward(2)
  expect bar(5, 5, [(0, 6), (3, 1)]) fails Mistake.outside_stock(0)
  expect bar(5, 5, [(0, 5), (6, 1)]) fails Mistake.outside_stock(1)
  expect bar(5, 5, [(0, 5), (5, -1)]) fails Mistake.outside_stock(1)

  chuck = Chuck { jaw_radius: 4, jaw_length: 2, body_radius: 20 }
  expect Workpiece(
    points([(0, 3), (1, 3)]),
    Stock { radius: 5, length: 2 },
    chuck,
  ) fails Mistake.jaws_inside_stock
}
