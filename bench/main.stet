// Times each codec on a million random values.

import packed_units { DirectionCodec, ProportionCodec, RotationCodec }
import random
import vectors { vec3 }
import extra/space { Quat }

const count = 1_000_000

// Prints the time per value, and a result so that the work can't be optimized away.
fn time<E>(name: Str, run: fn(Size) -> u64 fails E) fails E {
  start = Clock.monotonic()
  var checksum: u64 = 0
  for i in 0..count { checksum +%= run(i) }
  nanoseconds = (Clock.monotonic() - start).micros() * 1000 / count
  Console.print("{name.pad_end(32)}{"{nanoseconds}".pad_start(6)} ns  ({checksum.hex(16)})")
}

fn main() {
  var rng = random.new(1)
  directions = List.filled_by(count, _ => vec3(rng.normal(), rng.normal(), rng.normal()))
  rotations = List.filled_by(count, _ => {
    Quat { parts: [rng.normal(), rng.normal(), rng.normal(), rng.normal()] }
  })

  for_directions = DirectionCodec.with_bits(32)
  direction_codes = directions.map(direction => for_directions.encode(direction))
  time("encode a direction", i => for_directions.encode(directions[i]))
  time("decode a direction", i => for_directions.decode(direction_codes[i]).x.bits())

  for_rotations = RotationCodec.with_bits(32)
  rotation_codes = rotations.map(rotation => for_rotations.encode(rotation))
  time("encode a rotation", i => for_rotations.encode(rotations[i]))
  time("decode a rotation", i => for_rotations.decode(rotation_codes[i]).parts[0].bits())

  for (parts, bits) in [(4, 32), (4, 64), (16, 64)] {
    codec = ProportionCodec.with_bits(parts, bits)
    lists = List.filled_by(count, _ => List.filled_by(parts, _ => rng.float()))
    codes = lists.map(weights => codec.encode(weights))
    time("encode {parts} parts in {bits} bits", i => codec.encode(lists[i]))
    time("decode {parts} parts in {bits} bits", i => u64(codec.decode(codes[i])[0]))
  }
}
