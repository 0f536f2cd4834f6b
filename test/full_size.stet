// Checks the built package at sizes that are too slow for an ordinary test.

import packed_units { DirectionCodec, ProportionCodec, RotationCodec }
import random
import vectors { vec3 }
import extra/space { Quat }
import ./checks { check }

fn check_every_code(bits: Int) {
  directions = DirectionCodec.with_bits(bits)
  for code in 0..directions.code_count() {
    check(directions.encode(directions.decode(code)) == code, "direction {code} comes back")
  }

  rotations = RotationCodec.with_bits(bits)
  for code in 0..rotations.code_count() {
    check(rotations.encode(rotations.decode(code)) == code, "rotation {code} comes back")
  }

  proportions = ProportionCodec.with_bits(5, bits)
  for code in 0..proportions.code_count() {
    weights = proportions.decode(code).map(share => F64(share))
    check(proportions.encode(weights) == code, "sharing {code} comes back")
  }
}

// Compares the encoder's choice with every code there is. Components of a similar size land where
// the grids are most skewed.
fn check_closest(bits: Int, edit rng: random.Rng) {
  (directions, rotations) = (DirectionCodec.with_bits(bits), RotationCodec.with_bits(bits))
  all_directions =
    List.filled_by(Int(directions.code_count()), code => directions.decode(u64(code)))
  all_rotations = List.filled_by(Int(rotations.code_count()), code => rotations.decode(u64(code)))
  for _ in 0..2000 {
    spread = rng.float() * 2.0
    parts = List.filled_by(4, _ => 1.0 - spread * rng.float())

    direction = vec3(parts[0], parts[1], parts[2])
    best_dot = directions.decode(directions.encode(direction)).dot(direction)
    check(
      all_directions.all(other => other.dot(direction) <= best_dot + 1e-14),
      "{parts} gets the closest direction",
    )

    rotation = Quat { parts: [parts[0], parts[1], parts[2], parts[3]] }
    best = closeness(rotations.decode(rotations.encode(rotation)), rotation)
    check(
      all_rotations.all(other => closeness(other, rotation) <= best + 1e-14),
      "{parts} gets the closest rotation",
    )
  }
}

fn closeness(a: Quat<F64>, b: Quat<F64>) -> F64 { a.inverse().times(b).parts[3].abs() }

fn check_error_bounds(edit rng: random.Rng) {
  count = 20_000
  directions = List.filled_by(count, _ => vec3(rng.normal(), rng.normal(), rng.normal()))
  rotations = List.filled_by(count, _ => {
    Quat { parts: [rng.normal(), rng.normal(), rng.normal(), rng.normal()] }
  })

  lists = List.filled_by(count, _ => List.filled_by(4, _ => rng.float()))
  for bits in 6..=64 {
    for_directions = DirectionCodec.with_bits(bits)
    check(
      for_directions.report(directions).worst_error <= for_directions.max_error(),
      "directions keep their bound at {bits} bits",
    )

    for_rotations = RotationCodec.with_bits(bits)
    check(
      for_rotations.report(rotations).worst_error <= for_rotations.max_error(),
      "rotations keep their bound at {bits} bits",
    )

    for_lists = ProportionCodec.with_bits(4, bits)
    check(
      for_lists.report(lists).worst_error <= for_lists.max_error(),
      "proportions keep their bound at {bits} bits",
    )
  }
}

fn check_long_list(edit rng: random.Rng) {
  codec = ProportionCodec.with_bits(1_000_000, 64)
  var weights = List.filled_by(1_000_000, _ => rng.float())
  for at in [0, 500_000, 999_999] { weights[at] = 2.0 }
  shares = codec.decode(codec.encode(weights))
  check(shares.sum() == 3, "a million parts share a total of 3")
  check([0, 500_000, 999_999].all(at => shares[at] == 1), "the three largest weights get it")
}

fn check_long_list_is_kept() {
  codec = ProportionCodec.with_bits(1_000_000, 64, keep_small_weights: true)
  var weights = List.filled(1_000_000, 0.0)
  (weights[0], weights[500_000], weights[999_999]) = (5e-324, 1e308, 1.0)
  shares = codec.decode(codec.encode(weights))
  check([0, 500_000, 999_999].all(at => shares[at] == 1), "three weights in a million are kept")
}

fn main() {
  var rng = random.new(1)
  check_every_code(20)
  for bits in [6, 9, 11, 13, 16] { check_closest(bits, edit rng) }
  check_error_bounds(edit rng)
  check_long_list(edit rng)
  check_long_list_is_kept()
}
