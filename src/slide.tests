import ./geometry { Point, Polygon }

fn vee() -> List<Edge> {
  Polygon([Point { z: 0, r: 0 }, Point { z: 2, r: 5 }, Point { z: -2, r: 5 }]).sides
}

test "a point drops into a slot until a flank meets the rim" {
  ground = Ground { start: 0, levels: [9, 9, 9, 0, 0, 0, 0, 9, 9, 9] }
  expect resting_heights(vee(), ground, 2, 7, -99) == [9, 9, 7, 0, 7, 9, 9]
}

test "a flank slides down a slope that's as steep as it is" {
  slope = Edge { left: Point { z: -4, r: 10 }, right: Point { z: 0, r: 0 } }
  ground = Ground { start: -6, levels: List.filled(8, 0), slopes: [slope] }
  expect resting_heights(vee(), ground, -4, 5, -99) == [10, 8, 5, 3, 0]
}

test "an outline goes no lower than the floor" {
  expect resting_heights(vee(), Ground { start: 0, levels: [9, 0, 0, 0, 0] }, 2, 2, 3) == [7, 3]
}
