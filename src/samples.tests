// Small shapes that the tests share.
import ./geometry { Point, Polygon }
import ./models/shape_model { doubled_points }
import ./survey { Survey }
import ./tools { Tool, Use }
import ./workpiece { Allowance, Chuck, Stock, Workpiece }

pub fn points(pairs: [(Int, Int)]) -> List<Point> { pairs.map(((z, r)) => Point { z, r }) }

// A part in a chuck that's no wider than its stock.
pub fn bar(radius: Int, length: Int, profile: [(Int, Int)]) -> Workpiece {
  chuck = Chuck { jaw_radius: radius, jaw_length: 0, body_radius: radius }
  Workpiece(points(profile), Stock { radius, length }, chuck)
}

pub fn with_allowance(work: Workpiece, radial: Int, axial: Int) -> Workpiece {
  Workpiece(work.profile, work.stock, work.chuck, Allowance { radial, axial })
}

pub fn tool(name: Str, cutter: [(Int, Int)], holder: [(Int, Int)]) -> Tool {
  Tool { name, cutter: Polygon(points(cutter)), holder: Polygon(points(holder)) }
}

pub fn used_for(use: Use?, plain: Tool) -> Tool { Tool { ..plain, use } }

pub fn box(left: Int, bottom: Int, right: Int, top: Int) -> List<(Int, Int)> {
  [(left, bottom), (right, bottom), (right, top), (left, top)]
}

// A square-ended blade that sticks out of a holder, which overhangs it on both sides.
pub fn blade(name: Str, width: Int, stickout: Int, overhang: Int) -> Tool {
  tool(name, box(0, 0, width, stickout), box(-overhang, stickout, width + overhang, stickout + 9))
}

// Generated shapes are small, so that every position and height can be tried.
pub type Offset = Int where -6 <= it <= 6
pub type Small = Int where 0 <= it <= 8
pub type Corner = (Offset, Offset)

// The corners are in any order, so an outline may be concave, or cross itself. The program refuses
// one that's just a point, or that doubles back, as any other that's all in a line does.
pub type Outline = [Corner; 4]
  where it.any(corner => corner != it[0])
    and doubled_points(it.map(((z, r)) => (Int(z), Int(r)))).is_empty()

pub data AnyTool { cutter: Outline, holder: Outline, stickout: Small, use: Use? }

pub fn AnyTool.build(self, name: Str) -> Tool {
  cutter = @cutter.map(((z, r)) => (Int(z), Int(r)))
  used_for(@use, tool(name, cutter, @holder.map(((z, r)) => (Int(z), r + 2 * @stickout))))
}

pub data AnyWork {
  steps: [(Small, Small); 5],  // How far along each point is from the last, and its radius.
  spare: Small,
  jaws: (Small, Small),
  body: Small,
  allowance: (Small, Small),
}

pub fn AnyWork.build(self) -> Workpiece {
  var profile: List<(Int, Int)> = [(0, Int(@body)), (1, Int(@spare))], z = 1
  for (along, r) in @steps {
    z += along / 2
    profile.push((z, r))
  }

  chuck = Chuck { jaw_radius: 9 + @jaws.0, jaw_length: @jaws.1, body_radius: 1 + 3 * @body }
  allowance = Allowance { radial: @allowance.0 / 3, axial: @allowance.1 / 3 }
  Workpiece(points(profile), Stock { radius: 9, length: z + @spare }, chuck, allowance)
}

pub data AnyJob {
  work: AnyWork,
  rack: [AnyTool; 2],
  blades: [Small; 3],
  blade_uses: [Use?; 3],
  has_uses: Bool,
  missing: Small,
  slack: Small,
}

// Tools are named after their places in the rack, which may be empty. Random outlines seldom make a
// sequence of several steps, so there are also blades, of which the wider tend to reach deeper.
pub fn AnyJob.survey(self) -> Survey {
  var rack = List<Tool>()
  for at, extra in @blades {
    rack.push(used_for(@blade_uses[at], blade("tool{at}", 1 + at, 1 + 2 * at + extra / 4, 3)))
  }

  for any_tool in @rack { rack.push(any_tool.build("tool{rack.size}")) }
  if not @has_uses { rack = rack.map(each => used_for(none, each)) }
  Survey(@work.build(), rack.first_items(8 - @missing), @slack / 4)
}

// A shoulder and three grooves, with a blade for each, in any order in the rack. The grooving
// blades' holders reach back toward the shoulder, and over stock that only other tools can remove.
pub data AnyComb { grooves: [(Small, Small, Small); 3], first: Small, slack: Small }

pub fn AnyComb.survey(self, rack_uses: [Use?; 4] = [none; 4]) -> Survey {
  var profile: List<(Int, Int)> = [(0, 20), (1, 20), (1, 10)], z = 5
  var rack: List<Tool> = [blade("turner", 4, 10, 0)]
  for at, (gap, extra, overhang) in @grooves {
    (width, depth) = (1 + at, 1 + 3 * at + extra / 3)
    z += 1 + gap / 2
    profile.extend([(z, 10), (z, 10 - depth), (z + width, 10 - depth), (z + width, 10)])
    holder = box(-overhang, depth, width, depth + 9)
    rack.insert(@first % (at + 2), tool("groover{at}", box(0, 0, width, depth), holder))
    z += width
  }

  for at, use in rack_uses { rack[at].use = use }
  Survey(bar(20, z + 2, profile + [(z + 2, 10)]), rack, @slack / 6)
}

// A pin with three grooves, which may reach the axis. The blades differ in width, length and how
// far their holders reach back toward the jaws. So several can often do one job, but not all
// safely.
pub data AnyRivals {
  grooves: [(Small, Small); 3],
  blades: [(Small, Small, Small, Use?); 6],
  has_uses: Bool,
  slack: Small,
}

pub fn AnyRivals.survey(self) -> Survey {
  var profile: List<(Int, Int)> = [(0, 4)], z = 3, rack = List<Tool>()
  for (extra, depth) in @grooves {
    (end, floor) = (z + 1 + extra / 3, 4 - depth / 2)
    profile.extend([(z, 4), (z, floor), (end, floor), (end, 4)])
    z = end + 2
  }

  for (extra, length, overhang, use) in @blades {
    (width, stickout) = (1 + extra / 3, 1 + length)
    holder = box(-1 - overhang / 6, stickout, width, stickout + 9)
    plain = tool("tool{rack.size}", box(0, 0, width, stickout), holder)
    rack.push(if @has_uses { used_for(use, plain) } else { plain })
  }

  chuck = Chuck { jaw_radius: 30, jaw_length: 0, body_radius: 30 }
  work = Workpiece(points(profile + [(z, 4)]), Stock { radius: 9, length: z + 1 }, chuck)
  Survey(work, rack, @slack / 6)
}

// An 8 mm pin with a groove 1 mm wide and 2 mm deep. Both holders overhang by 2 mm, so the chuck
// stops the blades at radii of 17 and 15 mm beside it. Only the narrow blade fits the groove.
pub fn pin_by_chuck() -> Survey {
  profile = [(0, 8000), (3000, 8000), (3000, 6000), (4000, 6000), (4000, 8000), (8000, 8000)]
  rack = [blade("narrow", 1000, 3000, 2000), blade("wide", 3000, 5000, 2000)]
  Survey(bar(20_000, 8000, profile), rack, 10)
}
