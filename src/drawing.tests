import colors
import ./models/step_model { after_cut, fresh_stock }
import ./picture { Frame, Picture, Scale }
import ./samples {
  AnyJob, AnyTool, AnyWork, Small, bar, blade, box, pin_by_chuck, points, tool, used_for,
}
import ./tools { Tool }
import ./workpiece { Allowance, Chuck, Stock }

test "a tool's name can't break the picture" {
  picture = svg(Survey(bar(8, 4, [(0, 7), (4, 7)]), [blade("<b> & co", 2, 9, 0)], 0))
  expect picture.contains("step 1, &lt;b&gt; &amp; co: 0.000004 mm²")
    and not picture.contains("<b>")
}

test "a character that XML forbids in a tool's name can't break the picture" {
  name = each("a\u{FFFE}", "a\u{FFFF}")
  picture = svg(Survey(bar(8, 4, [(0, 7), (4, 7)]), [blade(name, 2, 9, 0)], 0))
  expect picture.contains("step 1, a\u{FFFD}: ") and not picture.contains(name)
}

test "each leftover gets a ring and a close-up, and each tool a panel" (
  work: AnyWork,
  rack: [AnyTool; 2],
) {
  survey = Survey(work.build(), rack.map(each => each.build("any")), 0)
  picture = svg(survey)
  expect picture.count("<circle") == survey.leftovers.size
  expect picture.count("<svg x=") == 1 + survey.leftovers.size + 2
}

// The colors that the picture's own key gives: the part's, uncut metal's, and then each step's.
fn key_colors(picture: Picture) -> List<Text> { picture.keys.map(key => key.fill) }

// The surface that goes with each of those colors.
fn layers(survey: Survey) -> List<List<Int>> {
  var before = fresh_stock(survey.work)
  var found: List<List<Int>> = [survey.work.radii, survey.plan.surface]
  for step in survey.plan.steps {
    found.push(before)
    before = after_cut(before, survey.reaches[step.tool].surface)
  }

  found
}

// Looks at the middle of each square of `grain` microns, in and around the stock. It's part if it's
// under the first surface, or else uncut if it's under the second. Otherwise it belongs to the last
// step that began with metal there.
fn check_colors(
  frame: Frame,
  scale: Scale,
  work: Workpiece,
  surfaces: [List<Int>],
  colors: [Text],
  grain: Int,
) {
  half = F64(grain) / 2.0
  for column in 0..work.stock.length + grain by grain {
    for r in 0..work.stock.radius + grain by grain {
      spot = scale.pixel(F64(column) + half, F64(r) + half)
      if not frame.shows(spot) { continue }

      over = surfaces.map(surface => r < (surface.get(column) else 0))
      layer = over[..2].find(true) else over.find_last_where(is_over => is_over)
      expect frame.color_at(spot) == if layer is some(at) { colors[at] } else { "none" }
    }
  }
}

fn shows_stock(frame: Frame, scale: Scale, work: Workpiece) -> Bool {
  scale.across > 0.0
    and scale.up > 0.0
    and frame.shows(scale.pixel(-0.5, 0.0))
    and frame.shows(scale.pixel(F64(work.stock.length), F64(work.stock.radius)))
}

fn check_overview(survey: Survey, grain: Int) {
  picture = Picture.parse(svg(survey))
  (frame, colors) = (picture.frames[0], key_colors(picture))
  scale = frame.stretched_scale(survey.work)
  expect shows_stock(frame, scale, survey.work)
  expect Set.of(colors + [frame.background, frame.paths[0].fill]).size == colors.size + 2
  check_colors(frame, scale, survey.work, layers(survey), colors, grain)
}

test "the overview paints each spot as its key says" (job: AnyJob) {
  check_overview(job.survey(), 1)
}

// Each groove is as deep as it's wide, and so is each blade, so each takes a step of its own.
fn comb(grooves: Int) -> Survey {
  var profile: List<(Int, Int)> = [(0, 30)], rack = List<Tool>()
  for size in 1..=grooves {
    (start, end, floor) = (30 * size, 31 * size, 30 - size)
    profile.extend([(start, 30), (start, floor), (end, floor), (end, 30)])
    rack.push(blade("blade {size}", size, size, 30))
  }

  Survey(bar(30, 800, profile + [(800, 30)]), rack, 0)
}

test "the seventh step doesn't have the first one's color" {
  steps = key_colors(Picture.parse(svg(comb(7))))[2..]
  expect steps[6] != steps[0]
}

// In Oklab, where a difference of about 0.02 can just be seen.
fn color_distance(first: Str, second: Str) -> F64 {
  a = (colors.parse(first) else panic("not a color")).to_oklab()
  b = (colors.parse(second) else panic("not a color")).to_oklab()
  ((a.0 - b.0).powi(2) + (a.1 - b.1).powi(2) + (a.2 - b.2).powi(2)).sqrt()
}

// A large turret holds 24 tools.
test "every color in the overview can be told from every other" {
  count = each(1..=24)
  picture = Picture.parse(svg(comb(count)))
  fills = key_colors(picture) + [picture.frames[0].background, chuck_color]
  expect fills.size == count + 4
  for at, fill in fills {
    for earlier in fills[..at] { expect color_distance(fill, earlier) > 0.04 }
  }
}

test "the key names each step's tool, and gives the areas" {
  picture = Picture.parse(svg(pin_by_chuck()))
  expect picture.frames[0].caption
    == "The half section of a bar 8.000 mm long, with a radius of 20.000 mm."
  expect picture.keys.map(key => key.label) == [
    "finished part: 62.000000 mm²",
    "uncut: 14.000000 mm²",
    "step 1, wide: 82.000000 mm²",
    "step 2, narrow: 2.000000 mm²",
  ]
}

test "the chuck is drawn where tools are kept out" (job: AnyJob) {
  survey = job.survey()
  frame = Picture.parse(svg(survey)).frames[0]
  scale = frame.stretched_scale(survey.work)
  for column in -2..0 {
    for r in 0..12 {
      spot = scale.pixel(F64(column) + 0.5, F64(r) + 0.5)
      if frame.shows(spot) {
        expect (frame.color_at(spot) == chuck_color) == (r < survey.work.radius_at(column))
      }
    }
  }
}

fn check_leftovers(survey: Survey, grain: Int) {
  (picture, work) = (Picture.parse(svg(survey)), survey.work)
  overview = picture.frames[0]
  for at, leftover in survey.leftovers {
    (ring, span) = (overview.rings[at], leftover.span)
    (z, r) = overview.stretched_scale(work).microns(ring.center)
    expect ring.letter == letters(at) and span.start <= nearest(z) < span.end
    expect work.radii[nearest(z)] <= nearest(r) <= survey.plan.surface[nearest(z)]
    expect ring.letter_at.x == ring.center.x and (ring.letter_at.y - ring.center.y).abs() < 30.0

    frame = picture.frames[1 + at]
    scale = frame.true_scale(work)
    expect frame.caption
      == "{letters(at)}: at z {mm(span.start)}, {mm(leftover.thickness)} mm thick"
    check_colors(frame, scale, work, layers(survey)[..2], key_colors(picture), grain)
    for column in span.start..span.end by grain {
      middle = F64(column) + 0.5
      expect frame.shows(scale.pixel(middle, F64(work.radii[column]) + 0.5))
      expect frame.shows(scale.pixel(middle, F64(survey.plan.surface[column]) - 0.5))
    }
  }
}

fn nearest(microns: F64) -> Int { microns.round().to_int() else panic("not a number") }

test "each leftover is ringed, and its close-up shows all of it to scale" (job: AnyJob) {
  check_leftovers(job.survey(), 1)
}

test "the overview and the close-ups are right where a pixel covers many microns" {
  check_overview(pin_by_chuck(), 500)
  check_leftovers(pin_by_chuck(), 500)
}

test "a tool's panel shows what it leaves, and the tool at a deepest safe position" (job: AnyJob) {
  survey = job.survey()
  (picture, work) = (Picture.parse(svg(survey)), survey.work)
  colors = key_colors(picture)[..2] + [step_color(0)]
  for at, reach in survey.reaches {
    frame = picture.frames[1 + survey.leftovers.size + at]
    scale = frame.stretched_scale(work)
    uncut = reach.surface.sum() - work.radii.sum()
    expect frame.caption == "tool{at}: leaves {square_mm(uncut)} mm² uncut"
    expect shows_stock(frame, scale, work)
    check_colors(frame, scale, work, [work.radii, reach.surface, fresh_stock(work)], colors, 1)

    // Every corner has to be moved by the same amount, which is where the tool's origin is.
    corners = reach.tool.holder.corners + reach.tool.cutter.corners
    drawn = frame.polygons.flat_map(shape => shape.corners).map(spot => scale.microns(spot))
    expect drawn.size == corners.size and frame.polygons[0].fill != frame.polygons[1].fill
    origins = List.filled_by(corners.size, index => {
      (nearest(drawn[index].0) - corners[index].z, nearest(drawn[index].1) - corners[index].r)
    })

    (z, r) = origins[0]
    expect origins.all(origin => origin == (z, r))
    expect reach.path.get(z - reach.tool.positions(work).start) == r
  }
}

test "frames stay on the page, and none hides another" (job: AnyJob) {
  picture = Picture.parse(svg(job.survey()))
  for at, frame in picture.frames {
    (left, top) = (frame.corner.x, frame.corner.y)
    expect left + frame.size.x <= picture.size.x and top + frame.size.y <= picture.size.y
    for earlier in picture.frames[..at] {
      expect earlier.corner.x + earlier.size.x <= left or earlier.corner.y + earlier.size.y <= top
    }
  }
}

// Expects red at the top and the bottom of the metal, at each end of each listed place, in the
// overview, the place's close-up and each tool's panel. Letters mustn't hide all of it.
fn expect_red(survey: Survey) {
  (picture, work) = (Picture.parse(svg(survey)), survey.work)
  red = key_colors(picture)[1]
  for at, leftover in survey.leftovers {
    (overview, close_up) = (picture.frames[0], picture.frames[1 + at])
    expect overview.with_letters().has_pixel_near(overview.rings[at].center, red)

    var views: List<(Frame, Scale, [Int])> = [
      (overview, overview.stretched_scale(work), survey.plan.surface[..]),
      (close_up, close_up.true_scale(work), survey.plan.surface[..]),
    ]

    for index, reach in survey.reaches {
      panel = picture.frames[1 + survey.leftovers.size + index]
      views.push((panel, panel.stretched_scale(work), reach.surface[..]))
    }

    for (frame, scale, surface) in views {
      for column in [leftover.span.start, leftover.span.end - 1] {
        for r in [work.radii[column], surface[column] - 1] {
          expect frame.has_pixel_near(scale.pixel(F64(column) + 0.5, F64(r) + 0.5), red)
        }
      }
    }
  }
}

test "0.1 mm that's left on a face shows red" {
  work = Workpiece(
    points([(0, 50_000), (20_000, 50_000), (20_000, 10_000), (400_000, 10_000)]),
    Stock { radius: 50_000, length: 400_000 },
    Chuck { jaw_radius: 62_000, jaw_length: 15_000, body_radius: 90_000 },
    Allowance { radial: 0, axial: 100 },
  )
  rougher = tool("rougher", box(0, 0, 4000, 45_000), box(0, 45_000, 20_000, 90_000))
  survey = Survey(work, [used_for(:roughing, rougher)], 1)
  expect survey.leftovers.map(leftover => leftover.span) == [Span { start: 20_000, end: 20_100 }]
  expect_red(survey)
}

test "a 0.8 mm groove on a 1 m bar shows red" {
  groove = [(500_000, 20_000), (500_000, 17_000), (500_800, 17_000), (500_800, 20_000)]
  work = bar(25_000, 1_000_000, [(0, 20_000)] + groove + [(1_000_000, 20_000)])
  survey = Survey(work, [blade("wide", 3000, 9000, 0)], 1)
  expect survey.leftovers.map(leftover => leftover.span) == [Span { start: 500_000, end: 500_800 }]
  expect_red(survey)
}

// The part is stretched until a pixel may hold many microns. Its slots, and the allowance that a
// rougher leaves on its faces and diameters, stay a few microns thick.
test "every listed place shows red, however thin it is" (
  any_work: AnyWork,
  stretch: (Small, Small),
  slot: (Small, Small),
  is_roughing: Bool,
  slack: Small,
) {
  (small, along, up) = (any_work.build(), 10 + 40 * stretch.0, 1 + 100 * stretch.1)
  var profile = List<(Int, Int)>()
  for at, point in small.profile {
    (z, r) = (point.z * along, point.r * up)
    profile.push((z, r))
    if small.profile.get(at + 1) is some(next) and next.z > point.z {
      (end, floor) = (z + 1 + slot.0 / 4, max(r - slot.1 * slot.1, 0))
      profile.extend([(z + 1, r), (z + 1, floor), (end + 1, floor), (end + 1, r)])
    }
  }

  // Scales are read from the jaws, which have to be tall to give them precisely.
  stock = Stock { radius: 9 * up, length: small.stock.length * along }
  chuck = Chuck { jaw_radius: 20_000, jaw_length: 0, body_radius: 20_000 }
  work = Workpiece(points(profile), stock, chuck, small.allowance)
  cutter = used_for(if is_roughing { :roughing } else { none }, blade("blade", 4, 30_000, 0))
  expect_red(Survey(work, [cutter], slack / 4))
}

test "one place's letter doesn't hide another place" {
  slot = [(2000, 150), (2000, 149), (2001, 149), (2001, 150)]
  shoulder = [(2010, 150), (2010, 30), (2020, 30), (2020, 29), (2021, 29), (2021, 30)]
  work = bar(500, 4000, [(0, 150)] + slot + shoulder + [(4000, 30)])
  survey = Survey(work, [blade("blade", 4, 500, 0)], 0)
  expect survey.leftovers.size == 2
  expect_red(survey)
}
