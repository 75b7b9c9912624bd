// Reads the part's file and the tools' file, which are JSON.
import json { Json }
import ./geometry { Coordinate, Length, Point, Polygon }
import ./tools { Tool, Use }
import ./workpiece { Allowance, Chuck, Mistake, Stock, Workpiece, no_allowance }

// The message begins with the place in the file, as in `profile[2]`.
pub data Invalid { message: Text }

type Pairs = List<(Coordinate, Coordinate)>

type Corners = Pairs where has_area(it), "needs three corners that aren't in a line"

type Name = Text
  where not it.is_blank() and not it.chars.any(c => c.is_unsafe_to_print()),
    "can't be blank or have control characters"

// Rounding to whole microns can leave 1 µm on a taper, which isn't worth a tool or a mention.
data PartFile is Json {
  stock: Stock,
  chuck: Chuck,
  profile: Pairs,
  tolerance: Length = 1,
  allowance: Allowance = no_allowance,
}

data ToolEntry { name: Name, use: Use?, cutter: Corners, holder: Corners }

ToolEntry is Json { null_is_none = false }

data ToolsFile is Json { tools: List<ToolEntry> }

pub data Job { work: Workpiece, tolerance: Length }

pub fn read_job(source: [u8]) -> Job {
  file = decode<PartFile>(source)
  work = Workpiece(points(file.profile), file.stock, file.chuck, file.allowance) catch mistake {
    fail Invalid { message: explain(mistake) }
  }

  Job { work, tolerance: file.tolerance }
}

pub fn read_tools(source: [u8]) -> List<Tool> {
  var rack = List<Tool>()
  for at, entry in decode<ToolsFile>(source).tools {
    if rack.any(tool => tool.name == entry.name) {
      fail Invalid { message: "tools[{at}].name: an earlier tool has this name" }
    }

    cutter = read_outline(entry.cutter, "tools[{at}].cutter")
    holder = read_outline(entry.holder, "tools[{at}].holder")
    rack.push(Tool { name: entry.name, cutter, holder, use: entry.use })
  }

  rack
}

fn read_outline(corners: Corners, place: Str) -> Polygon {
  Polygon(points(corners)) catch e {
    fail Invalid { message: "{place}: doubles back at [{e.corner.z}, {e.corner.r}]" }
  }
}

fn decode<T: Json + Owned>(source: [u8]) -> T {
  json.decode_strict<T>(source) catch e {
    fail Invalid { message: if e.path.is_empty() { "{e.reason}" } else { "{e.path}: {e.reason}" } }
  }
}

fn explain(mistake: Mistake) -> Text {
  match mistake {
    :no_length => "profile: needs two points at different z"
    :not_at_jaws => "profile[0]: must be at z = 0, where the bar leaves the jaws"
    :runs_backward(at) => "profile[{at}]: z is less than at the point before"
    :outside_stock(at) => "profile[{at}]: is outside the stock"
    :jaws_inside_stock => "chuck.jaw_radius: is less than the stock's radius"
  }
}

fn points(pairs: Pairs) -> List<Point> { pairs.map(((z, r)) => Point { z, r }) }

fn has_area(corners: [(Coordinate, Coordinate)]) -> Bool {
  a = corners.first() else return false
  b = corners.first_where(corner => corner != a) else return false
  corners.any(c => (b.0 - a.0) * (c.1 - a.1) != (b.1 - a.1) * (c.0 - a.0))
}
