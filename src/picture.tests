// Reads an SVG of ours back, so that tests can ask what a person would see in it. It shares nothing
// with the code that draws. A frame's scale is taken from the chuck and the stock that are in it.
import ./workpiece { Workpiece }

pub data Pixel { x: F64, y: F64 }
pub data Shape { fill: Text, corners: List<Pixel> }
pub data Ring { center: Pixel, letter: Text, letter_at: Pixel, paths_under: Size }

// Paths are metal, in the order that they're painted, and polygons are tools.
pub data Frame {
  corner: Pixel,
  size: Pixel,
  background: Text,
  paths: List<Shape> = [],
  polygons: List<Shape> = [],
  rings: List<Ring> = [],
  caption: Text = "",
}

pub data Key { fill: Text, label: Text }
pub data Picture { size: Pixel, frames: List<Frame> = [], keys: List<Key> = [] }

pub fn Picture.parse(source: Str) -> Picture {
  lines = source.replace("'", "\"").lines().map(line => "{line}")
  [_, _, width, height] = attribute(lines[0], "viewBox").words().list() else panic("no viewBox")
  var picture = Picture { size: Pixel { x: number(width), y: number(height) } }
  for at, line in lines {
    if line.starts_with("<svg x=") {
      picture.frames.push(frame(lines[at..]))
    } else if line.starts_with("<rect x=") {
      picture.keys.push(Key { fill: attribute(line, "fill"), label: words_in(lines[at + 1]) })
    }
  }

  picture
}

fn frame(lines: [Text]) -> Frame {
  (corner, size) = (pixel(lines[0], "x", "y"), pixel(lines[0], "width", "height"))
  var found = Frame { corner, size, background: attribute(lines[1], "fill") }
  for at in 2..lines.size {
    line = lines[at]
    if line.starts_with("<path") {
      found.paths.push(Shape { fill: attribute(line, "fill"), corners: path(attribute(line, "d")) })
    } else if line.starts_with("<polygon") {
      corners = attribute(line, "points").words().map(pair => pair_of(pair, ','))
      found.polygons.push(Shape { fill: attribute(line, "fill"), corners })
    } else if line.starts_with("<circle") {
      (letter, letter_at) = (words_in(lines[at + 1]), pixel(lines[at + 1], "x", "y"))
      center = pixel(line, "cx", "cy")
      found.rings.push(Ring { center, letter, letter_at, paths_under: found.paths.size })
    } else if line == "</svg>" {
      found.caption = words_in(lines[at + 1])
      break
    } else if not line.starts_with("<text") {
      panic("a shape that isn't read could hide the others")
    }
  }

  found
}

// A path is one M, and then H and V alone.
fn path(commands: Str) -> List<Pixel> {
  var corners = List<Pixel>(), pen = Pixel { x: 0.0, y: 0.0 }
  spaced = commands.replace("H", ";H").replace("V", ";V")
  for command in spaced.split(';') {
    match command[0] {
      'M' => pen = pair_of(command[1..], ' ')
      'H' => pen.x = number(command[1..])
      else => pen.y = number(command[1..])
    }

    corners.push(pen)
  }

  corners
}

fn attribute(line: Str, name: Str) -> Text {
  rest = line.cut_text(" {name}=\"").1 else panic("an attribute is missing")
  rest.cut('"').0
}

fn words_in(line: Str) -> Text { (line.cut('>').1 else panic("not an element")).cut('<').0 }
fn number(text: Str) -> F64 { text.to_float() else panic("not a number") }

fn pixel(line: Str, x: Str, y: Str) -> Pixel {
  Pixel { x: number(attribute(line, x)), y: number(attribute(line, y)) }
}

fn pair_of(text: Str, separator: Char) -> Pixel {
  (x, some(y)) = text.cut_text("{separator}") else panic("not a pair")
  Pixel { x: number(x), y: number(y) }
}

// A ray upward from inside a path crosses an odd number of its level sides.
fn Shape.covers(self, spot: Pixel) -> Bool {
  var is_inside = false
  for at, a in @corners {
    b = @corners[(at + 1) % @corners.size]
    if (a.x <= spot.x) != (b.x <= spot.x) and a.y < spot.y { is_inside = not is_inside }
  }

  is_inside
}

// The color of the metal that's on top at this spot.
pub fn Frame.color_at(self, spot: Pixel) -> Text {
  if @paths.last_where(shape => shape.covers(spot)) is some(shape) { shape.fill } else { "none" }
}

pub fn Frame.shows(self, spot: Pixel) -> Bool {
  0.0 <= spot.x <= @size.x and 0.0 <= spot.y <= @size.y
}

// The frame with a box for each ring's letters, which may hide the paths painted before them.
pub fn Frame.with_letters(self) -> Frame {
  var paths = copy @paths
  for _, ring in reverse @rings {
    (at, half) = (ring.letter_at, 7.0 * F64(ring.letter.size))
    corners = [(-half, 3.0), (-half, -13.0), (half, -13.0), (half, 3.0)].map(((x, y)) => Pixel {
      x: at.x + x,
      y: at.y + y,
    })

    paths.insert(ring.paths_under, Shape { fill: "black", corners })
  }

  Frame { ..self, paths }
}

// Some whole pixel of this color is in the frame, at the spot or next to it.
pub fn Frame.has_pixel_near(self, spot: Pixel, color: Str) -> Bool {
  [-1.0, 0.0, 1.0].any(across => [-1.0, 0.0, 1.0].any(down => {
    (left, top) = (spot.x.floor() + across, spot.y.floor() + down)
    [0.01, 0.5, 0.99].all(x => [0.01, 0.5, 0.99].all(y => {
      inside = Pixel { x: left + x, y: top + y }
      @shows(inside) and @color_at(inside) == color
    }))
  }))
}

// Where z = 0 meets the axis, and how many pixels a micron takes each way.
pub data Scale { origin: Pixel, across: F64, up: F64 }

// The second path is the jaws, which are taken to be drawn to scale.
pub fn Frame.true_scale(self, work: Workpiece) -> Scale {
  [_, top, _, origin] = @paths[1].corners else panic("the jaws are a block")
  up = (origin.y - top.y) / F64(work.chuck.jaw_radius)
  Scale { origin, across: up, up }
}

// The third path is the whole stock, if the frame shows all of it.
pub fn Frame.stretched_scale(self, work: Workpiece) -> Scale {
  scale = @true_scale(work)
  end = @paths[2].corners.last() else panic("a path has corners")
  Scale { ..scale, across: (end.x - scale.origin.x) / F64(work.stock.length) }
}

pub fn Scale.pixel(self, z: F64, r: F64) -> Pixel {
  Pixel { x: @origin.x + z * @across, y: @origin.y - r * @up }
}

// The (z, r) of a pixel.
pub fn Scale.microns(self, spot: Pixel) -> (F64, F64) {
  ((spot.x - @origin.x) / @across, (@origin.y - spot.y) / @up)
}
