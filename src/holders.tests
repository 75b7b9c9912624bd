import ./samples { bar, blade, box, tool }

test "a holder that only touches a steep, finished wall doesn't raise the path" {
  work = bar(20, 6, [(0, 20), (2, 0), (4, 0), (6, 20)])
  rack = [blade("slim", 1, 30, 0), tool("snug", box(2, 0, 4, 10), [(0, 20), (2, 0), (2, 20)])]
  reaches = rack.map(each => each.reach(work))
  expect raised_path(work, reaches[1], reaches[0].surface) == reaches[1].path
}
