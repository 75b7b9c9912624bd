import ./geometry { Point, Polygon }

fn vee() -> List<Edge> {
  Polygon([Point { z: 0, r: 0 }, Point { z: 2, r: 5 }, Point { z: -2, r: 5 }]).sides
}

test "a point drops into a slot until a flank meets the rim" {
  ground = [9, 9, 9, 0, 0, 0, 0, 9, 9, 9]
  expect resting_heights(vee(), ground, 2, 7, -99) == [9, 9, 7, 0, 7, 9, 9]
}

test "an outline goes no lower than the floor" {
  expect resting_heights(vee(), [9, 0, 0, 0, 0], 2, 2, 3) == [7, 3]
}
