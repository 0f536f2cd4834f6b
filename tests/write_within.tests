// What `write_within` packs and refuses. packs/tolerance.tests counts the work that it takes.

import packed_units { BadItem, BadSetup, DirectionCodec, DirectionPack }
import packed_units { ProportionCodec, ProportionPack, RotationCodec, RotationPack }
import random
import vectors { Vec3, vec3 }
import extra/space { Quat, angle_between }
import ../test/checks { offer_of }
import ./pack_helpers { hex }
import ./value_helpers { quat }

type PartCount = Int where 1 <= it <= 5

fn width_within(directions: [Vec3<F64>], radians: F64) -> Int {
  DirectionPack.open(DirectionPack.write_within(directions, radians)).codec().bits()
}

test "a box's normals take 3 bits, with no error at all" {
  normals = [vec3(1.0, 0.0, 0.0), vec3(0.0, 1.0, 0.0), vec3(0.0, 0.0, -1.0)]
  tolerance = each(0.0, -0.0, F64(0.5).to_radians(), F64.infinity())
  expect DirectionPack.write_within(normals, tolerance) == hex("01 03 03 5A 00")
}

test "a larger budget can be worse" {
  (edge, face) = (vec3(1.0, 1.0, 0.0), vec3(1.0, 1.0, 1.0))
  expect DirectionPack.write_within([edge], 0.001) == hex("01 05 01 06")
  for bits in 6..=10 { expect DirectionCodec.with_bits(bits).error(edge) > 0.001 }
  expect width_within([face], 0.001) == 6
  expect width_within([edge, face], 0.001) == 15
}

test "an empty list takes the smallest budget" {
  expect DirectionPack.write_within([], 0.0) == hex("01 03 00")
  expect RotationPack.write_within([], 0.0) == hex("02 06 00")
  expect ProportionPack.write_within(4, [], 0.0) == hex("03 04 01 00")
  expect ProportionPack.open(ProportionPack.write_within(1 << 56, [], 0.0)).codec().bits() == 56
}

test "proportions get the total that their lists need" {
  lists: List<List<F64>> = [[1.0, 0.0, 0.0, 0.0], [1.0, 1.0, 0.0, 0.0]]
  expect ProportionPack.write_within(4, lists, each(0.004, 0.0)) == hex("03 04 02 02 10")
  expect ProportionPack.open(ProportionPack.write_within(1, [[0.3]], 0.0)).values() == [[1 << 53]]
}

test "exact shares can need a total that no budget has" {
  lists: List<List<F64>> = [[34.0, 33.0, 33.0]]
  expect ProportionPack.write_within(3, lists, 0.0) fails BadSetup.tolerance_too_fine(_)

  pack = ProportionPack.open(ProportionPack.write(ProportionCodec.with_total(3, 100), lists))
  expect pack.codec().bits() == 13 and pack.values() == [[34, 33, 33]]
}

test "a refusal offers the smallest worst error of any budget" {
  awkward = [vec3(1.0, 1.4142135623730951, 3.141592653589793)]
  expect DirectionPack.write_within(awkward, 1e-12) fails BadSetup.tolerance_too_fine(offered)
    and offered.is_near(2.718e-10, 1e-13)
    and DirectionPack.write_within(awkward, offered) succeeds
}

test "a tolerance that's negative or isn't a number is refused, even for an empty list" {
  (edge, bad) = (vec3(1.0, 1.0, 0.0), each(-1.0, F64.nan()))
  expect DirectionCodec.with_bits(64).error(edge).is_near(4.7e-10, 1e-11)
  expect offer_of(() => DirectionPack.write_within([edge], bad)) == 0.0
  expect offer_of(() => DirectionPack.write_within([], bad)) == 0.0
  expect offer_of(() => RotationPack.write_within([], bad)) == 0.0
  expect offer_of(() => ProportionPack.write_within(3, [], bad)) == 0.0
}

test "the first bad item is refused, whatever the tolerance" {
  tolerance = each(-1.0, F64.nan(), 0.0, 0.01, F64.infinity())
  (first, zero) = (each(vec3(1.0, 0.0, 0.0), vec3(0.1, 0.7, 3.14)), vec3(0.0, 0.0, 0.0))
  expect DirectionPack.write_within([first, zero, zero], tolerance) fails BadItem {
    index: 1,
    problem: :all_zero,
  }

  rotations = [quat(0.1, 0.7, 3.14, 1.0), quat(F64.nan(), 0.0, 0.0, 1.0)]
  expect RotationPack.write_within(rotations, tolerance) fails BadItem {
    index: 1,
    problem: :not_finite,
  }

  expect ProportionPack.write_within(2, [[0.1, 0.7], [1.0]], tolerance) fails BadItem {
    index: 1,
    problem: :wrong_length(2),
  }
}

test "a bad number of parts is refused before a bad item" {
  expect ProportionPack.write_within(
    each(-1, 0, (1 << 56) + 1),
    [[0.0]],
    -1.0,
  ) fails BadSetup.bad_part_count
}

// Two places in a list: its ends, in either order, or side by side in its middle.
fn two_places(count: Size) -> (Size, Size) {
  each((0, count - 1), (count - 1, 0), (count / 2, count / 2 + 1))
}

// From 64 items up, the search has room to note a second item in the same pass.
test "two detailed rotations both count, wherever they lie" {
  (count, size) = each((63, 106), (64, 107), (65, 109), (200, 329))
  (first, second) = two_places(count)
  var rotations = List.filled(count, Quat<F64>.identity())
  rotations[first] = quat(1.0, 0.0, 0.0, 2.0)
  rotations[second] = quat(1.0, 0.0, 0.0, 3.0)

  bytes = RotationPack.write_within(rotations, 1e-9)
  expect RotationPack.open(bytes).codec().bits() == 13 and bytes.size == size
}

test "two detailed lists both count, wherever they lie" {
  (count, size) = each((63, 75), (64, 76), (65, 78), (200, 230))
  (first, second) = two_places(count)
  var lists: List<List<F64>> = List.filled_by(count, _ => [1.0, 0.0, 0.0, 0.0])
  lists[first] = [1.0, 1.0, 0.0, 0.0]
  lists[second] = [1.0, 1.0, 1.0, 0.0]

  bytes = ProportionPack.write_within(4, lists, 0.0)
  expect ProportionPack.open(bytes).codec().total() == 12 and bytes.size == size
}

test "the first bad rotation is named, though it lies between two detailed ones" {
  var rotations = List.filled(200, Quat<F64>.identity())
  rotations[10] = quat(1.0, 0.0, 0.0, 3.0)
  rotations[100] = quat(0.0, 0.0, 0.0, 0.0)
  rotations[150] = quat(1.0, 0.0, 0.0, 2.0)
  rotations[180] = quat(F64.nan(), 0.0, 0.0, 1.0)

  tolerance = each(-1.0, 0.0, 0.1, F64.infinity())
  expect RotationPack.write_within(rotations, tolerance) fails BadItem {
    index: 100,
    problem: :all_zero,
  }
}

// Small whole numbers come back exactly at some budgets, and not at the next.
fn random_part(edit rng: random.Rng) -> F64 {
  if rng.below(4) == 0 { 1.0 - rng.float() } else { F64(1 + rng.below(3)) }
}

// Follows the rule's own words, given each budget's report, smallest first. The tolerances are at
// a report's error and just under it.
fn check_against_reports<E>(
  worst_errors: [F64],
  edit rng: random.Rng,
  write_at: fn(Size) -> List<u8> fails E,
  write_within: fn(F64) -> List<u8> fails BadItem | BadSetup,
) {
  finest = worst_errors.min_by(error => error) else panic("there's a budget")
  for error in [finest, worst_errors[rng.below(worst_errors.size)]] {
    for tolerance in [error, error * (1.0 - 1e-15) - 1e-300] {
      if worst_errors.find_where(worst => worst <= tolerance) is some(at) {
        expect write_within(tolerance) == write_at(at)
      } else {
        expect offer_of(() => write_within(tolerance)) == finest
      }
    }
  }
}

test "directions get the first budget whose report is within the tolerance" (seed: u32) {
  var rng = random.new(seed)
  directions = List.filled_by(rng.below(4), _ => {
    vec3(random_part(edit rng), -random_part(edit rng), random_part(edit rng))
  })

  codecs = List.filled_by(62, at => DirectionCodec.with_bits(3 + at))
  check_against_reports(
    codecs.map(codec => codec.report(directions).worst_error),
    edit rng,
    at => DirectionPack.write(codecs[at], directions),
    radians => DirectionPack.write_within(directions, radians),
  )
}

test "rotations get the first budget whose report is within the tolerance" (seed: u32) {
  var rng = random.new(seed)
  rotations = List.filled_by(rng.below(4), _ => {
    quat(random_part(edit rng), -random_part(edit rng), random_part(edit rng), 1.0)
  })

  codecs = List.filled_by(59, at => RotationCodec.with_bits(6 + at))
  check_against_reports(
    codecs.map(codec => codec.report(rotations).worst_error),
    edit rng,
    at => RotationPack.write(codecs[at], rotations),
    radians => RotationPack.write_within(rotations, radians),
  )
}

test "lists get the first budget whose report is within the tolerance" (
  parts: PartCount,
  seed: u32,
) {
  var rng = random.new(seed)
  lists = List.filled_by(rng.below(4), _ => List.filled_by(parts, _ => random_part(edit rng)))
  var codecs = List<ProportionCodec>()
  for bits in 0..=64 {
    codecs.push(ProportionCodec.with_bits(parts, bits) catch _ { continue })
  }

  check_against_reports(
    codecs.map(codec => codec.report(lists).worst_error),
    edit rng,
    at => ProportionPack.write(codecs[at], lists),
    fraction => ProportionPack.write_within(parts, lists, fraction),
  )
}

// The list is long enough for the search to note several items in a pass, and to run out of room.
fn shuffled_directions(edit rng: random.Rng) -> List<Vec3<F64>> {
  var directions = List.filled(200, vec3(F64(rng.below(2)), 0.0, 1.0))
  for at in 0..rng.below(9) {
    directions[at] = vec3(random_part(edit rng), -random_part(edit rng), random_part(edit rng))
  }

  rng.shuffle(edit directions)
  directions
}

test "a mostly plain list agrees with the reports, whatever its order" (seed: u32) {
  var rng = random.new(seed)
  directions = shuffled_directions(edit rng)
  codecs = List.filled_by(62, at => DirectionCodec.with_bits(3 + at))
  check_against_reports(
    codecs.map(codec => codec.report(directions).worst_error),
    edit rng,
    at => DirectionPack.write(codecs[at], directions),
    radians => DirectionPack.write_within(directions, radians),
  )
}

test "the first bad item is named, wherever the detailed ones lie" (seed: u32) {
  var rng = random.new(seed)
  var directions = shuffled_directions(edit rng)
  bad = List.filled_by(3, _ => rng.below(directions.size))
  for at in bad { directions[at] = vec3(0.0, 0.0, 0.0) }

  tolerance = each(-1.0, 0.0, 1e-5, 0.1, F64.infinity())
  expect DirectionPack.write_within(directions, tolerance) fails BadItem { index, .. }
    and index == bad.min()
}

test "what's read from the pack is within the tolerance" (seed: u32) {
  var rng = random.new(seed)
  tolerance = F64(10).pow(-5.0 * rng.float())
  directions = List.filled_by(5, _ => vec3(rng.normal(), rng.normal(), rng.normal()))
  for at, back in DirectionPack.open(DirectionPack.write_within(directions, tolerance)).values() {
    expect angle_between(directions[at], back) <= tolerance + 1e-14
  }

  rotations = directions.map(direction => Quat.from_rotation_vector(direction))
  for at, back in RotationPack.open(RotationPack.write_within(rotations, tolerance)).values() {
    expect rotations[at].inverse().times(back).to_rotation_vector().length() <= tolerance + 1e-14
  }

  lists = List.filled_by(5, _ => List.filled_by(3, _ => 1.0 - rng.float()))
  pack = ProportionPack.open(ProportionPack.write_within(3, lists, tolerance))
  for at, shares in pack.values() {
    for part, share in shares {
      fraction = lists[at][part] / (lists[at][0] + lists[at][1] + lists[at][2])
      expect (F64(share) / F64(pack.codec().total()) - fraction).abs() <= tolerance + 1e-15
    }
  }
}
