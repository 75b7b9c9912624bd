import ./models/shape_model { doubled_points }

const chuck = `"chuck": {"jaw_radius": 9, "jaw_length": 2, "body_radius": 20}`

fn part_with(fields: Str) -> Text {
  "\{\"stock\": \{\"radius\": 5, \"length\": 4}, {chuck}, {fields}}"
}

fn part_error(source: Str) -> Text {
  _ = read_job(source) catch e { return e.message }
  "accepted"
}

fn tools_error(entries: [Str]) -> Text {
  _ = read_tools("\{\"tools\": [{entries.join(",")}]}") catch e { return e.message }
  "accepted"
}

const vee = `{"name": "vee", "cutter": [[0,0],[2,4],[-2,4]], "holder": [[-2,4],[2,4],[0,9]]}`

test "a part is read, with a tolerance of 1 unless it gives one" {
  job = read_job(part_with(`"profile": [[0, 4], [2, 2]]`))
  expect job.work.radii == [4, 3, 0, 0] and job.tolerance == 1
  expect read_job(part_with(`"profile": [[0, 4], [2, 2]], "tolerance": 0`)).tolerance == 0
}

fn part_with_allowance(allowance: Str) -> Text {
  part_with(`"profile": [[0, 4], [2, 2]], "allowance": ` + allowance)
}

test "an allowance is 0 unless the part gives one" {
  expect read_job(part_with(`"profile": [[0, 4], [2, 2]]`)).work.allowance
    == Allowance { radial: 0, axial: 0 }
  expect read_job(part_with_allowance(`{"radial": 10000000, "axial": 0}`)).work.allowance
    == Allowance { radial: 10_000_000, axial: 0 }
}

test "an allowance needs both numbers, each from 0 to 10 m" {
  (allowance, place) = each(
    (`{"radial": 3}`, "allowance.axial"),
    (`{"axial": 3}`, "allowance.radial"),
    (`{"radial": -1, "axial": 0}`, "allowance.radial"),
    (`{"radial": 0, "axial": 10000001}`, "allowance.axial"),
    (`{"radial": 0.5, "axial": 0}`, "allowance.radial"),
    (`{"radial": 0, "axial": null}`, "allowance.axial"),
    (`{"radial": 0, "axial": 0, "face": 0}`, "allowance.face"),
    ("[3, 1]", "allowance"),
    ("3", "allowance"),
    ("null", "allowance"),
  )

  expect part_error(part_with_allowance(allowance)).starts_with("{place}: ")
}

test "every field of a part and of a tool arrives in its place" {
  work = read_job(part_with(`"profile": [[0, 4], [3, 2]]`)).work
  expect work.stock == Stock { radius: 5, length: 4 }
  expect work.chuck == Chuck { jaw_radius: 9, jaw_length: 2, body_radius: 20 }
  expect work.profile == [Point { z: 0, r: 4 }, Point { z: 3, r: 2 }]

  rack = read_tools("\{\"tools\": [{vee}, {vee.replace("vee", "other")}]}")
  expect rack.map(tool => tool.name) == ["vee", "other"]
  expect rack[0].cutter.corners.map(at => (Int(at.z), Int(at.r))) == [(0, 0), (2, 4), (-2, 4)]
  expect rack[0].holder.corners.map(at => (Int(at.z), Int(at.r))) == [(-2, 4), (2, 4), (0, 9)]
}

test "a long outline keeps every corner" {
  corners = List.filled_by(100, z => Point { z, r: z * z })
  outline = corners.map(at => "[{at.z},{at.r}]").join(",")
  entry = "\{\"name\": \"a\", \"cutter\": [{outline}], \"holder\": [{outline}]}"
  rack = read_tools("\{\"tools\": [{entry}]}")
  expect rack[0].cutter.corners == corners and rack[0].holder.corners == corners
}

test "a mistake in a part says where it is" {
  expect part_error(part_with(`"profile": [[0, 4], [2, 2], [1, 2]]`))
    == "profile[2]: z is less than at the point before"
  expect part_error(part_with(`"profile": [[0, 4], [5, 2]]`)) == "profile[1]: is outside the stock"
  expect part_error(part_with(`"profile": [[0, 4], [2, 2.5]]`))
    == "profile[1][1]: must be a whole number"
  expect part_error(part_with(`"profile": [[0, 4], [10000001, 2]]`))
    == "profile[1][0]: must be -10000000 to 10000000"
  expect part_error(part_with(`"profile": [[0, 4], [2, 2]], "tolerence": 5`))
    == "tolerence: line 1: tolerence isn't allowed here. Did you mean tolerance?"
  expect part_error(part_with(`"profile": []`)) == "profile: needs two points at different z"
  expect part_error(part_with(`"profile": [[1, 4], [2, 2]]`))
    == "profile[0]: must be at z = 0, where the bar leaves the jaws"
  expect part_error(part_with(`"profile": [[0, 4], [2, 2]]`).replace(": 9", ": 4"))
    == "chuck.jaw_radius: is less than the stock's radius"
  expect part_error("\{") == "must be JSON, but ends too soon"
}

test "a mistake in a tool says where it is" {
  expect tools_error([vee]) == "accepted"
  expect tools_error([vee, vee]) == "tools[1].name: an earlier tool has this name"
  expect tools_error([vee, vee.replace("vee", "other"), vee])
    == "tools[2].name: an earlier tool has this name"
  expect tools_error([vee.replace("vee", `a\nb`)])
    == "tools[0].name: can't be blank or have control characters"
  expect tools_error([vee.replace("[0,9]", "[0,4]")])
    == "tools[0].holder: needs three corners that aren't in a line"
}

fn vee_for(use: Str) -> Text { vee.replace(`"vee",`, "\"other\", \"use\": {use},") }

test "a tool may have a use, and one without is a finishing tool" {
  use = each(Use.all)
  rack = read_tools("\{\"tools\": [{vee}, {vee_for("\"{use.name}\"")}]}")
  expect rack[0].use is none and rack[0].stage() == :finishing
  expect rack[1].use == use and rack[1].stage() == use
}

test "a use that isn't roughing, finishing or grooving is refused" {
  use = each(
    `"rough"`,
    `"Roughing"`,
    `""`,
    "null",
    "0",
    `["roughing"]`,
    `{"roughing": []}`,
    `{"roughing": null}`,
    `{"roughing": {}}`,
  )
  expect tools_error([vee, vee_for(use)]).starts_with("tools[1].use: ")
}

type Near = Int where -1 <= it <= 1
type Nearby = Int where -3 <= it <= 3

// The outline is read as `place` lays it out, which has to keep lines straight and points apart.
fn expect_right_verdict(corners: [(Int, Int)], place: fn((Int, Int)) -> Text) {
  has_triangle = corners.any(a => {
    corners.any(
      b => corners.any(c => a.0 * (b.1 - c.1) + b.0 * (c.1 - a.1) + c.0 * (a.1 - b.1) != 0)
    )
  })

  doubled = doubled_points(corners).filter(point => corners.has(point))
  outline = corners.map(corner => place(corner)).join(",")
  (field, original) = each(("cutter", "[0,0],[2,4],[-2,4]"), ("holder", "[-2,4],[2,4],[0,9]"))
  verdict = tools_error([vee.replace(original, outline)])
  if not has_triangle {
    expect verdict == "tools[0].{field}: needs three corners that aren't in a line"
  } else if doubled.is_empty() {
    expect verdict == "accepted"
  } else {
    expect doubled.map(corner => "tools[0].{field}: doubles back at {place(corner)}").has(verdict)
  }
}

test "a polygon is accepted just when it isn't all in a line, and doesn't double back" (
  corners: List<(Near, Near)>,
) {
  expect_right_verdict(corners.map(((z, r)) => (Int(z), Int(r))), ((z, r)) => "[{z}, {r}]")
}

// These axes are meters long, and so nearly parallel that rounding would confuse different slopes.
test "a large, thin polygon is accepted just when it isn't in a line and doesn't double back" (
  corners: [(Nearby, Nearby); 6],
) {
  expect_right_verdict(corners[..].map(((z, r)) => (Int(z), Int(r))), ((z, r)) => {
    "[{1_600_001 * z + 1_600_000 * r}, {7 - 1_600_000 * z - 1_599_999 * r}]"
  })
}

test "sides that aren't neighbors may touch at a point, but not along a stretch" {
  notched = "[0,0],[6,0],[6,6],[4,6],[4,0],[2,0],[2,6],[0,6]"
  expect tools_error([vee.replace("[0,0],[2,4],[-2,4]", notched)])
    == "tools[0].cutter: doubles back at [2, 0]"
  expect tools_error([vee.replace("[0,0],[2,4],[-2,4]", notched.replace("[2,0],", ""))])
    == "accepted"
}

test "a damaged file is read or refused, without a panic" (position: u16, new_byte: u8?) {
  var source = copy each(part_with(`"profile": [[0, 4], [2, 2]]`), "\{\"tools\": [{vee}]}").bytes
  index = Int(position) % source.size
  if new_byte is some(byte) { source[index] = byte } else { source.truncate(index) }
  _ = read_job(source) catch _ {}
  _ = read_tools(source) catch _ {}
}
