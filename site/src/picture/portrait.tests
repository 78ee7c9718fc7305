import ../helpers/passes { read_pass }
import ../helpers/random_styles { random_joins }
import ../helpers/styles { Columns, alone, look, spot, strip }
import ../rules/looks
import ../rules/scalp { Spot }
import ../rules/steps { Step }
import ../rules/style { Centimeters, Chain, Percent, Section }
import ../rules/weave { Weave }
import ../shape/body
import ../shape/bundle { Slice }
import ../shape/path { Point }
import ../shape/route
import ./camera { Dot }

test "any steps on any scattering of locks make a picture that has no broken marks" (
  chosen: List<u8>,
  length: Centimeters,
  section: Section,
  gravity: Percent,
  turn: u8,
) {
  set_time_limit(180s)

  // The other locks are short, which keeps the test quick.
  var hair = Hair(5)
  _ = hair.add_section(chosen.map(lock => Int(lock) % scalp.lock_count), alone(section))
  hair.set_length(1, length)
  posed = poses(route.routes(hair), Air { gravity: F64(gravity) / 100.0, curl: 0.5 })
  picture = marks(hair, posed, Camera(F64(turn) * 45.0), Palette(:raven, :deep, :painted))
  for mark in picture {
    if mark is :ribbon(left, right, _) { expect (left + right).all(dot => dot.length() < 200.0) }
  }
}

fn nearest_micron(at: Dot) -> (Int, Int) {
  (x, y) = ((at.x * 10_000.0).round().to_int(), (at.y * 10_000.0).round().to_int())
  (x else panic("x is a number"), y else panic("y is a number"))
}

test "each look's locks are painted from their roots to their tips" {
  set_time_limit(120s)
  look = looks.all()[each(0..looks.all().size)]
  view = Camera(each(0.0, 180.0))
  posed = poses(route.routes(look.hair), still_air(look))
  var painted = Set<(Int, Int)>()
  for mark in marks(look.hair, posed, view, copper) {
    :ribbon(left, right, _) = mark else continue
    for i, edge in left { painted.add(nearest_micron(edge.mix(right[i], 0.5))) }
  }

  // Hair is left out only if it's combed flat on the far side of the head, or wound inside a knot.
  for pose in posed {
    strands = pose.slices.flat_map(slice => slice.strands.flat_map(strand => strand.points))
    runs =
      pose.locks.flat_map(lock => lock.run.filter(at => view.facing(body.skull.outward(at)) > 0.0))
    ends = pose.locks.filter(lock => lock.end is not :tucked(_)).flat_map(lock => lock.end.points())
    expect (strands + runs + ends).all(at => painted.has(nearest_micron(view.project(at))))
  }
}

const copper = Palette(:copper, :fair, :painted)

fn tucked(columns: Columns, steps: Chain) -> Hair {
  strip(columns, 150, Section { steps, is_tucked: true })
}

// The viewer looks at the head from outside it, and never from below. This doesn't ask the braid
// which way it faces.
fn looking_at(at: Point) -> Camera {
  out = body.skull.outward(at)
  Camera((-out.x).atan2(out.z).to_degrees(), tilt: max(out.y, 0.0).asin().to_degrees())
}

// How far across the braid a ribbon is, where these are its edges.
fn place_across(left: Dot, right: Dot) -> F64 {
  left.mix(right, 0.5).dot((right - left).normalize_or_zero())
}

// Where each of the ribbons that a picture has for one pass starts and ends, from the one that's
// covered to the one on top.
fn painted_strands(picture: [Mark], pass: Slice, view: Camera) -> List<(F64, F64)> {
  picture.filter_map(mark => {
    :ribbon(left, right, color) = mark else return none
    if color != copper.hair.tone(0.58) { return none }
    is_of_pass = pass.strands.any(strand => {
      (view.project(strand.points[1]) - left[1].mix(right[1], 0.5)).length() < 0.000_001
    })

    if not is_of_pass { return none }
    last = left.size - 1
    (place_across(left[0], right[0]), place_across(left[last], right[last]))
  })
}

// Paints the whole portrait for each pass, and reads what's painted after the head.
fn read_from_portraits(hair: Hair) -> List<Text> {
  posed = poses(route.routes(hair), Air {})
  posed[1].slices.filter(slice => slice.is_woven()).map(pass => {
    view = looking_at(pass.middle().at)
    picture = marks(hair, posed, view, copper)
    head = picture.find_last_where(mark => mark is :solid(_)) else panic("the head is painted")
    read_pass(painted_strands(picture[head..], pass, view))
  })
}

fn stated(weave: Weave, passes: Size) -> List<Text> {
  sides = weave.sequence().split_text(", ")
  List.filled_by(passes, pass => Text(sides[pass % sides.size]))
}

// This reads differently in a mirror, from behind, and with its passes out of turn.
const lopsided = Weave { left: [:over], right: [:over, :under] }

test "a French braid shows its stated sequence to someone who looks at the head" {
  set_time_limit(120s)
  steps = each<Chain>(
    [:french_braid(lopsided, spot(0, 95))],
    [:french_braid(lopsided, spot(-50, 0))],
    [:gather(spot(0, 5)), :french_braid(lopsided, spot(0, 100))],
    [:gather(spot(0, 95)), :french_braid(lopsided, spot(0, 30))],
    [:gather(spot(0, 95)), :french_braid(lopsided, spot(50, 50))],
    [:gather(spot(0, 95)), :gather(spot(0, 10)), :french_braid(lopsided, spot(0, 95))],
  )

  hair = tucked(each(3, 16), steps)
  passes = route.route(hair, 1).wanted[steps.size - 1]
  expect passes >= 4 and read_from_portraits(hair) == stated(lopsided, passes)
}

test "a braid that's pinned, coiled, or hung from the front of the head shows its stated sequence" {
  set_time_limit(120s)
  braid = Step.braid(lopsided, 10)
  steps = each<Chain>(
    [:gather(spot(0, 95)), braid, :pin(spot(0, 5), 0)],
    [:gather(spot(36, 85)), braid, :pin(spot(42, 40), 0), :pin(spot(0, 18), 0)],
    [:gather(spot(0, 45)), braid, :coil(8)],
    [:gather(spot(-25, 41)), braid, :coil(8)],
    [:gather(spot(0, 20)), braid],
    [:gather(spot(0, 0)), braid],
  )

  expect read_from_portraits(tucked(each(3, 16), steps)) == stated(lopsided, 10)
}

// Nobody could read a pass that turns a sharp corner, or that's seen from its end or its edge.
fn is_in_plain_view(pass: Slice, view: Camera) -> Bool {
  (first, last) = (pass.frames[0], pass.frames[pass.frames.size - 1])
  (left, right) = (pass.strands[0].points[0], pass.strands[pass.strands.size - 1].points[0])
  first.heading.dot(last.heading) > 0.7
    and pass.frames.all(frame => view.facing(frame.heading).abs() < 0.5)
    and view.facing((right - left).normalize_or_zero()).abs() < 0.8
}

fn misread_passes(hair: Hair, section: Size = 1) -> List<Int> {
  routes = route.routes(hair)
  found = routes[section]
  var told = List<Text>(), misread = List<Int>()
  for index, step in hair.sections[section].steps {
    if step is :braid(weave, _) | :braid_to_ends(weave, _) | :french_braid(weave, _) {
      told.append(stated(weave, found.wanted[index]))
    }
  }

  slices = poses(routes, Air {}).flat_map(pose => pose.slices)
  for number, pass in slices.filter(slice => slice.is_woven() and slice.section == section) {
    view = looking_at(pass.middle().at)
    if pass.middle().at.y < -5.0 or not is_in_plain_view(pass, view) { continue }
    picture = bundles.pieces(pass, view, copper.hair).flat_map(piece => piece.marks)
    if read_pass(painted_strands(picture, pass, view)) != told[number] { misread.push(number) }
  }

  misread
}

test "after any steps, each pass that's in plain view on the head reads as stated" (
  columns: Columns,
  steps: Chain,
) {
  set_time_limit(120s)
  expect misread_passes(tucked(columns, steps)) == []
}

// How many passes hang on the chest or the back, and which are misread from that side.
fn read_below_the_shoulders(hair: Hair) -> (Int, List<Int>) {
  passes = Pose(route.route(hair, 1), Air {}).slices.filter(slice => slice.is_woven())
  told = stated(lopsided, passes.size)
  var misread = List<Int>(), seen = 0
  for number, pass in passes {
    at = pass.middle().at
    view = Camera(if at.z > body.cape.middle.z { 0.0 } else { 180.0 })
    if at.y > -26.0 or not is_in_plain_view(pass, view) { continue }
    seen += 1
    picture = bundles.pieces(pass, view, copper.hair).flat_map(piece => piece.marks)
    if read_pass(painted_strands(picture, pass, view)) != told[number] { misread.push(number) }
  }

  (seen, misread)
}

fn misread_below_the_shoulders(columns: Columns, band: Spot) -> List<Int> {
  (seen, misread) = read_below_the_shoulders(tucked(columns, [:gather(band), :braid(lopsided, 80)]))
  expect seen >= 5
  misread
}

test "a thin braid from the forehead shows its stated sequence on her chest" {
  expect misread_below_the_shoulders(2, spot(0, 0)) == []
}

test "a braid that hangs from anywhere shows its stated sequence on her chest or her back" {
  set_time_limit(120s)
  columns = each(2, 16)
  for across in -50..=50 by 10 {
    for back in 0..=100 by 10 {
      expect misread_below_the_shoulders(columns, spot(across, back)) == []
    }
  }
}

test "a long braid that loops down to a Join shows its stated sequence, wherever its ring is" {
  set_time_limit(120s)
  columns = each(2, 8)
  var seen = 0
  for from in [spot(0, 0), spot(30, 94), spot(-46, 92), spot(45, 40), spot(0, 45), spot(0, 95)] {
    for to in [spot(0, 90), spot(0, 45), spot(46, 92), spot(0, 10)] {
      (read, misread) = read_below_the_shoulders(tucked(columns, [
        :gather(from),
        :braid(lopsided, 45),
        :join(to, []),
      ]))

      // The braid can turn edge on for one pass, where it doubles back.
      expect misread.size <= 1
      seen += read
    }
  }

  expect seen >= 40
}

test "before a Join and after it, each pass that's in plain view on the head reads as stated" (
  seed: u64,
) {
  set_time_limit(240s)
  hair = random_joins(seed)
  for section in 0..hair.sections.size { expect misread_passes(hair, section: section) == [] }
}

test "the colors of the sections follow the locks into a Join" {
  hair = look("Tributary")
  tints = palette.section_tints()
  picture = marks(hair, poses(route.routes(hair), Air {}), Camera(270.0), copper, tints: tints)
  braided = picture.count(mark => mark is :ribbon(_, _, color) and color == tints[1].tone(0.58))

  // B's French braid has nine passes of three strands, and A has no braid.
  expect braided >= 27
}
