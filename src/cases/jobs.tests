// Describes a job's two files, and has the jobs that several features' tests run.
import ../samples { box }
import ../workpiece { Allowance, Chuck }

// A part's file. `radius` and `length` are the stock's, and a field that's none is left out.
pub data Part {
  radius: Int,
  length: Int,
  chuck: Chuck = big_chuck(20_000),
  tolerance: Int? = none,
  allowance: Allowance? = none,
  profile: List<(Int, Int)>,
}

// One tool in the tools' file. Its `use` is text, so that a test can give a wrong one.
pub data Entry { name: Text, use: Text? = none, cutter: List<(Int, Int)>, holder: List<(Int, Int)> }

pub fn chuck(jaw_radius: Int, jaw_length: Int, body_radius: Int) -> Chuck {
  Chuck { jaw_radius, jaw_length, body_radius }
}

pub fn big_chuck(jaw_radius: Int) -> Chuck { chuck(jaw_radius, 15_000, 60_000) }

// A square-ended cutter from z = 0 to `width`. Its holder is between the two z that are given, from
// the cutter's `stickout` up to `top`.
pub fn square(
  name: Str,
  width: Int,
  stickout: Int,
  holder: (Int, Int),
  use: Text? = none,
  top: Int = 40_000,
) -> Entry {
  (left, right) = holder
  Entry { name, use, cutter: box(0, 0, width, stickout), holder: box(left, stickout, right, top) }
}

pub fn part_file(part: Part) -> Text {
  chuck = part.chuck
  jaws = "\"jaw_radius\": {chuck.jaw_radius}, \"jaw_length\": {chuck.jaw_length}"
  var fields: List<Text> = [
    "\"stock\": \{\"radius\": {part.radius}, \"length\": {part.length}}",
    "\"chuck\": \{{jaws}, \"body_radius\": {chuck.body_radius}}",
    "\"profile\": {listed(part.profile)}",
  ]

  if part.tolerance is some(tolerance) { fields.push("\"tolerance\": {tolerance}") }
  if part.allowance is some(spare) {
    fields.push("\"allowance\": \{\"radial\": {spare.radial}, \"axial\": {spare.axial}}")
  }

  "\{{fields.join(", ")}}"
}

pub fn tools_file(rack: [Entry]) -> Text {
  entries: List<Text> = rack.map(entry => {
    use = entry.use.map(use => "\"use\": \"{use}\", ") else ""
    outlines = "\"cutter\": {listed(entry.cutter)}, \"holder\": {listed(entry.holder)}"
    "\{\"name\": \"{entry.name}\", {use}{outlines}}"
  })

  "\{\"tools\": [{entries.join(", ")}]}"
}

fn listed(points: [(Int, Int)]) -> Text { "[{points.map(((z, r)) => "[{z}, {r}]").join(", ")}]" }

// The four corners of a square groove from z = `start` to `end`, for a profile that's at `rim`.
pub fn groove(start: Int, end: Int, rim: Int, floor: Int) -> List<(Int, Int)> {
  [(start, rim), (start, floor), (end, floor), (end, rim)]
}

// A 10 mm pin with a groove that's 2 mm wide and one that's 0.5 mm wide.
pub const pin = Part {
  radius: 5000,
  length: 10_000,
  chuck: chuck(5000, 0, 5000),
  profile: [(0, 4000)]
    + groove(2000, 4000, 4000, 2000)
    + groove(7000, 7500, 4000, 3000)
    + [(10_000, 4000)],
}

// Only the narrow blade fits the pin's wider groove, and neither fits the other.
pub const blades: List<Entry> = [
  square("wide", 3000, 4000, (0, 6000), top: 9000),
  square("narrow", 1000, 4000, (0, 6000), top: 9000),
]

// A shaft that's turned down to a radius of 7 mm beyond a shoulder, with these grooves.
pub fn shaft(length: Int, grooves: [(Int, Int)]) -> Part {
  shoulder: List<(Int, Int)> = [(0, 12_000), (12_000, 12_000), (12_000, 7000)]
  Part { radius: 12_000, length, tolerance: 0, profile: shoulder + grooves + [(length, 7000)] }
}

pub const grooved_shaft = shaft(38_000, groove(24_000, 27_000, 7000, 3500))

// Only the groover fits that groove, and only the turner's holder clears the shoulder.
pub const groover = square("groover", 2000, 4000, (-7000, 2000))
pub const turner = square("turner", 4000, 6000, (0, 12_000))

// A bar with a radius of 10 mm, in jaws that stand 12 mm above it.
pub fn in_wide_jaws(length: Int, profile: [(Int, Int)]) -> Part {
  Part { radius: 10_000, length, chuck: big_chuck(22_000), profile }
}

pub const rougher = square("rougher", 6000, 13_000, (0, 16_000), use: "roughing")
pub const usual_allowance = Allowance { radial: 300, axial: 100 }
