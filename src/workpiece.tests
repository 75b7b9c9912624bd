import ./models/shape_model { model_roughed }
import ./samples { AnyWork, Small, bar, points, with_allowance }

test "a shoulder is exact, and there's no part past the profile's end" {
  expect bar(9, 6, [(0, 5), (2, 5), (2, 3), (4, 3)]).radii == [5, 5, 3, 3, 0, 0]
}

test "a taper is rounded outward" {
  expect bar(9, 4, [(0, 1), (4, 3)]).radii == [2, 2, 3, 3]
  expect bar(9, 3, [(0, 8), (3, 0)]).radii == [8, 6, 3]
}

test "a column has the radius of the body, the jaws or the part" {
  chuck = Chuck { jaw_radius: 7, jaw_length: 2, body_radius: 20 }
  work = Workpiece(points([(0, 3), (1, 3)]), Stock { radius: 5, length: 2 }, chuck)
  expect [-900, -3, -2, -1, 0, 1, 2].map(column => Int(work.radius_at(column)))
    == [20, 20, 7, 7, 3, 0, 0]
}

test "a part that can't be turned from this bar is refused" {
  expect bar(5, 5, []) fails Mistake.no_length
  expect bar(5, 5, [(0, 1), (0, 4)]) fails Mistake.no_length
  expect bar(5, 5, [(1, 1), (3, 1)]) fails Mistake.not_at_jaws
  expect bar(5, 5, [(0, 1), (3, 1), (2, 2)]) fails Mistake.runs_backward(2)
  expect bar(5, 5, [(0, 6), (3, 1)]) fails Mistake.outside_stock(0)
  expect bar(5, 5, [(0, 5), (6, 1)]) fails Mistake.outside_stock(1)
  expect bar(5, 5, [(0, 5), (5, -1)]) fails Mistake.outside_stock(1)

  chuck = Chuck { jaw_radius: 4, jaw_length: 2, body_radius: 20 }
  expect Workpiece(
    points([(0, 3), (1, 3)]),
    Stock { radius: 5, length: 2 },
    chuck,
  ) fails Mistake.jaws_inside_stock
}

test "the roughed shape is the part and its allowance, within the stock" {
  work = bar(9, 9, [(0, 2), (3, 2), (3, 8), (4, 8), (4, 4), (6, 4)])
  expect work.roughed() == work.radii
  expect with_allowance(work, 2, 0).roughed() == [4, 4, 4, 9, 6, 6, 0, 0, 0]
  expect with_allowance(work, 0, 1).roughed() == [2, 2, 8, 8, 8, 4, 4, 0, 0]
  expect with_allowance(work, 2, 1).roughed() == [4, 4, 9, 9, 9, 6, 6, 0, 0]
  expect with_allowance(work, 0, max_microns).roughed() == List.filled(9, 8)
  expect with_allowance(work, max_microns, 0).roughed() == [9, 9, 9, 9, 9, 9, 0, 0, 0]
}

test "the roughed shape agrees with a slow model" (any_work: AnyWork, radial: Small, axial: Small) {
  work = with_allowance(any_work.build(), radial, each(Int(axial), 4 * axial))
  expect work.roughed() == List.filled_by(work.stock.length, column => model_roughed(work, column))
}
