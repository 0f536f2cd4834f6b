// Packs a million items of each kind with the built package.

import packed_units { DirectionCodec, ProportionCodec, RotationCodec }
import packed_units { DirectionPack, ProportionPack, RotationPack }
import random
import vectors { vec3 }
import extra/space { Quat }
import ./checks { check }

const count = 1_000_000

fn check_directions(edit rng: random.Rng) {
  directions = List.filled_by(count, _ => vec3(rng.normal(), rng.normal(), rng.normal()))
  for bits in [3, 13, 63, 64] {
    codec = DirectionCodec.with_bits(bits)
    bytes = DirectionPack.write(codec, directions)
    values = DirectionPack.open(bytes).values()
    check(values == directions.map(v => codec.decode(codec.encode(v))), "directions come back")
    check(DirectionPack.write(codec, values) == bytes, "directions pack to the same bytes again")
  }

  fitted = DirectionPack.open(DirectionPack.write_within(directions, 1e-6)).codec()
  check(fitted.report(directions).worst_error <= 1e-6, "directions keep a tolerance")
}

fn check_rotations(edit rng: random.Rng) {
  rotations = List.filled_by(count, _ => {
    Quat { parts: [rng.normal(), rng.normal(), rng.normal(), rng.normal()] }
  })

  for bits in [6, 31, 63, 64] {
    codec = RotationCodec.with_bits(bits)
    bytes = RotationPack.write(codec, rotations)
    values = RotationPack.open(bytes).values()
    check(values == rotations.map(q => codec.decode(codec.encode(q))), "rotations come back")
    check(RotationPack.write(codec, values) == bytes, "rotations pack to the same bytes again")
  }

  fitted = RotationPack.open(RotationPack.write_within(rotations, 1e-4)).codec()
  check(fitted.report(rotations).worst_error <= 1e-4, "rotations keep a tolerance")
}

fn check_proportions(edit rng: random.Rng) {
  lists = List.filled_by(count, _ => List.filled_by(4, _ => rng.float()))
  for bits in [13, 64] {
    codec = ProportionCodec.with_bits(4, bits)
    bytes = ProportionPack.write(codec, lists)
    values = ProportionPack.open(bytes).values()
    check(values == lists.map(weights => codec.decode(codec.encode(weights))), "shares come back")

    again = values.map(shares => shares.map(share => F64(share)))
    check(ProportionPack.write(codec, again) == bytes, "shares pack to the same bytes again")
  }

  fitted = ProportionPack.open(ProportionPack.write_within(4, lists, 1e-4))
  check(fitted.codec().report(lists).worst_error <= 1e-4, "proportions keep a tolerance")
}

fn check_small_weights(edit rng: random.Rng) {
  codec = ProportionCodec.with_bits(4, 16, keep_small_weights: true)
  lists: List<List<F64>> =
    List.filled_by(count, _ => [1.0, rng.float().powi(8), 0.0, rng.float().powi(8)])
  values = ProportionPack.open(ProportionPack.write(codec, lists)).values()
  check(
    values == lists.map(weights => codec.decode(codec.encode(weights))),
    "kept shares come back",
  )
  for index, weights in lists {
    check(
      every at, share in values[index] { (share > 0) == (weights[at] > 0.0) },
      "weights are kept",
    )
  }

  check(codec.report(lists).worst_error <= codec.max_error(), "kept weights stay within the bound")
}

fn main() {
  var rng = random.new(1)
  check_directions(edit rng)
  check_rotations(edit rng)
  check_proportions(edit rng)
  check_small_weights(edit rng)
}
