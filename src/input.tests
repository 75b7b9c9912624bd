const chuck = `"chuck": {"jaw_radius": 9, "jaw_length": 2, "body_radius": 20}`

fn part_with(fields: Str) -> Text {
  "\{\"stock\": \{\"radius\": 5, \"length\": 4}, {chuck}, {fields}}"
}

fn part_error(source: Str) -> Text {
  _ = read_job(source) catch e { return e.message }
  "accepted"
}

fn tools_error(entries: [Str]) -> Text {
  _ = read_tools("\{\"tools\": [{entries.join(",")}]}") catch e { return e.message }
  "accepted"
}

const vee = `{"name": "vee", "cutter": [[0,0],[2,4],[-2,4]], "holder": [[-2,4],[2,4],[0,9]]}`

test "a part is read, with a tolerance of 1 unless it gives one" {
  job = read_job(part_with(`"profile": [[0, 4], [2, 2]]`))
  expect job.work.radii == [4, 3, 0, 0] and job.tolerance == 1
  expect read_job(part_with(`"profile": [[0, 4], [2, 2]], "tolerance": 0`)).tolerance == 0
}

test "a mistake in a part says where it is" {
  expect part_error(part_with(`"profile": [[0, 4], [2, 2], [1, 2]]`))
    == "profile[2]: z is less than at the point before"
  expect part_error(part_with(`"profile": [[0, 4], [5, 2]]`)) == "profile[1]: is outside the stock"
  expect part_error(part_with(`"profile": [[0, 4], [2, 2.5]]`))
    == "profile[1][1]: must be a whole number"
  expect part_error(part_with(`"profile": [[0, 4], [10000001, 2]]`))
    == "profile[1][0]: must be -10000000 to 10000000"
  expect part_error(part_with(`"profile": [[0, 4], [2, 2]], "tolerence": 5`))
    == "tolerence: line 1: tolerence isn't allowed here. Did you mean tolerance?"
  expect part_error("\{") == "must be JSON, but ends too soon"
}

test "a mistake in a tool says where it is" {
  expect tools_error([vee]) == "accepted"
  expect tools_error([vee, vee]) == "tools[1].name: an earlier tool has this name"
  expect tools_error([vee.replace("vee", `a\nb`)])
    == "tools[0].name: can't be blank or have control characters"
  expect tools_error([vee.replace("[0,9]", "[0,4]")])
    == "tools[0].holder: needs three corners that aren't in a line"
}

test "a damaged file is read or refused, without a panic" (position: u16, new_byte: u8?) {
  var source = copy each(part_with(`"profile": [[0, 4], [2, 2]]`), "\{\"tools\": [{vee}]}").bytes
  index = Int(position) % source.size
  if new_byte is some(byte) { source[index] = byte } else { source.truncate(index) }
  _ = read_job(source) catch _ {}
  _ = read_tools(source) catch _ {}
}
