import ./models/shape_model { heights_in, model_roughed }
import ./models/step_model { fresh_stock }
import ./samples { AnyTool, AnyWork, bar, blade, box, tool, used_for, with_allowance }

fn surface(work: Workpiece, cutter: Tool) -> List<Int> { cutter.reach(work).surface }

fn grooved() -> Workpiece { bar(9, 9, [(0, 8), (3, 8), (3, 2), (6, 2), (6, 8), (9, 8)]) }

test "a blade fits a groove of its own width, and not one a micron narrower" {
  expect surface(grooved(), blade("3", 3, 9, 0)) == [8, 8, 8, 2, 2, 2, 8, 8, 8]
  expect surface(grooved(), blade("4", 4, 9, 0)) == [8, 8, 8, 8, 8, 8, 8, 8, 8]
}

// The walls lean by 20°, 5°, 1° and one micron.
test "a form tool finishes the groove that it was ground for, however steep the walls" {
  lean = each(1092, 262, 52, 1)
  groove = [(0, 10_000), (lean, 7000), (3000 + lean, 7000), (3000 + 2 * lean, 10_000)]
  work = bar(10_000, 9000, groove + [(9000, 10_000)])
  form = tool("form", groove, box(0, 10_000, 3000, 20_000))
  expect form.deepest_path(work)[-form.positions(work).start] == 0
  expect surface(work, form).sum() == work.radii.sum()
}

test "a cutter of the part's own shape finishes it" (any_work: AnyWork) {
  work = any_work.build()
  profile = work.profile.map(point => (Int(point.z), Int(point.r)))
  (end, length) = (profile[profile.size - 1].0, Int(work.stock.length))

  // A profile may double back along a shoulder. A cutter may not, so it has only each one's ends.
  var outline = List<(Int, Int)>()
  for shoulder in (profile + [(end, 0), (length, 0), (length, 10)]).chunks_by(point => point.0) {
    outline.extend([shoulder[0], shoulder[shoulder.size - 1]])
  }

  outline.push((0, 10))
  expect surface(work, tool("form", outline, box(0, 10, length, 20))) == work.radii
}

test "the holder stops on the part, and on the chuck" {
  expect surface(grooved(), blade("short", 1, 4, 2)) == [8, 8, 8, 4, 4, 4, 8, 8, 8]
  expect surface(bar(9, 5, [(0, 2), (5, 2)]), blade("short", 1, 4, 2)) == [5, 5, 2, 2, 2]
}

test "a blunt tool passes the axis to face the end" {
  blunt = tool("blunt", [(0, 2), (4, 0), (4, 20), (0, 20)], box(0, 20, 4, 30))
  expect surface(bar(9, 8, [(0, 5), (5, 5)]), blunt)[5..] == [0, 0, 0]
}

test "only a roughing tool leaves the allowance, and the chuck has none" {
  work = with_allowance(bar(12, 12, [(0, 8), (3, 8), (3, 2), (8, 2), (8, 8), (9, 8)]), 2, 1)
  slim = blade("3", 3, 12, 0)
  rougher = used_for(:roughing, slim)
  expect surface(work, rougher) == [10, 10, 10, 10, 4, 4, 4, 10, 10, 10, 0, 0]
  expect rougher.deepest_path(work)[..4] == [12, 12, 12, 10]
  expect surface(work, used_for(each(none, :finishing, :grooving), slim)) == work.radii
}

test "a roughing tool's holder stops on the allowance too" {
  short = used_for(:roughing, blade("short", 1, 4, 2))
  expect surface(with_allowance(grooved(), 1, 0), short) == [9, 9, 9, 5, 5, 5, 9, 9, 9]
}

test "a roughing tool rests on the staircase, even with no allowance" {
  work = bar(9, 4, [(0, 9), (2, 1), (4, 9)])
  vee = tool("vee", [(0, 9), (2, 1), (4, 9)], box(0, 9, 4, 20))
  expect surface(work, vee) == work.radii
  expect vee.deepest_path(work)[4] == 0
  expect used_for(:roughing, vee).deepest_path(work)[4] == 4
}

// The rest is a slow model, which tries every height and compares edges as exact fractions.

// The top of the part or the chuck at a column's two sides. It's empty if there's nothing there.
fn model_metal(work: Workpiece, column: Int) -> List<(Int, Int)> {
  if column + work.chuck.jaw_length < 0 { return List.filled(2, (Int(work.chuck.body_radius), 1)) }
  if column < 0 { return List.filled(2, (Int(work.chuck.jaw_radius), 1)) }

  for at in 1..work.profile.size {
    heights = heights_in(work.profile[at - 1], work.profile[at], column)
    if heights.any(((over, _)) => over > 0) { return heights }
  }

  []
}

// A column is finished at the part's highest in it, rounded up to a whole micron.
fn model_finished(work: Workpiece, column: Int) -> Int {
  model_metal(work, column).map(((over, under)) => over.ceil_div(under)).max() else 0
}

// The same, for what stops this tool.
fn model_obstacle(work: Workpiece, cutter: Tool, column: Int) -> List<(Int, Int)> {
  if cutter.use != :roughing or column < 0 { return model_metal(work, column) }

  level = if column < work.stock.length { model_roughed(work, column) } else { 0 }
  if level == 0 { [] } else { List.filled(2, (level, 1)) }
}

fn model_collides(work: Workpiece, cutter: Tool, z: Int, r: Int) -> Bool {
  for edge in cutter.cutter.sides + cutter.holder.sides {
    for column in edge.left.z..edge.right.z {
      heights = heights_in(edge.left, edge.right, column)
      for side, (metal_over, metal_under) in model_obstacle(work, cutter, z + column) {
        (over, under) = heights[side]
        if (over + r * under) * metal_under < metal_over * under { return true }
      }
    }
  }

  false
}

test "the path and the surface agree with a slow model" (any_work: AnyWork, any_tool: AnyTool) {
  (work, cutter) = (any_work.build(), any_tool.build("any"))
  path = cutter.deepest_path(work)
  positions = cutter.positions(work)
  top = any_tool.cutter.map(corner => corner.1).max() else panic("a cutter has corners")
  var left = fresh_stock(work)

  for z in -8..work.stock.length + 8 {
    var r = 32
    while r + top > 0 and not model_collides(work, cutter, z, r - 1) { r -= 1 }
    if positions.start <= z < positions.end { expect path[z - positions.start] == r }

    for edge in cutter.cutter.sides {
      for column in 0..left.size {
        for (over, under) in heights_in(edge.left, edge.right, column - z) {
          left[column] =
            max(min(left[column], r + over.floor_div(under)), model_finished(work, column))
        }
      }
    }
  }

  expect cutter.surface_after(work, path) == left
}

test "a roughing tool leaves the whole allowance" (any_work: AnyWork, any_tool: AnyTool) {
  work = any_work.build()
  for column, left in surface(work, used_for(:roughing, any_tool.build("any"))) {
    expect left >= model_roughed(work, column)
  }
}
