// Times each codec on a million random values, one by one and as a pack.

import packed_units { DirectionCodec, ProportionCodec, RotationCodec }
import packed_units { DirectionPack, ProportionPack, RotationPack }
import random
import vectors { vec3 }
import extra/space { Quat }

const count = 1_000_000

// Prints the time per value, and a result so that the work can't be optimized away.
fn time_all<E>(name: Str, run: fn() -> u64 fails E) fails E {
  start = Clock.monotonic()
  checksum = run()
  nanoseconds = (Clock.monotonic() - start).micros() * 1000 / count
  Console.print("{name.pad_end(32)}{"{nanoseconds}".pad_start(6)} ns  ({checksum.hex(16)})")
}

fn time<E>(name: Str, run: fn(Size) -> u64 fails E) fails E {
  time_all(name, () => {
    var checksum: u64 = 0
    for i in 0..count { checksum +%= run(i) }
    checksum
  })
}

// Reading a pack fills a list, so it's compared with decoding each code into one.
fn time_pack<T, E>(
  write: fn() -> List<u8> fails E,
  decode_all: fn() -> List<T> fails E,
  read_all: fn([u8]) -> List<T> fails E,
) {
  var bytes = List<u8>()
  time_all("  write a pack", () => {
    bytes = write()
    u64(bytes.size)
  })

  time_all("  decode into a list", () => u64(decode_all().size))
  time_all("  open a pack and read it", () => u64(read_all(bytes).size))
}

fn main() {
  var rng = random.new(1)
  directions = List.filled_by(count, _ => vec3(rng.normal(), rng.normal(), rng.normal()))
  rotations = List.filled_by(count, _ => {
    Quat { parts: [rng.normal(), rng.normal(), rng.normal(), rng.normal()] }
  })

  for_directions = DirectionCodec.with_bits(32)
  direction_codes = directions.map(direction => for_directions.encode(direction))
  time("encode a direction", i => for_directions.encode(directions[i]))
  time("decode a direction", i => for_directions.decode(direction_codes[i]).x.bits())
  time_pack(
    () => DirectionPack.write(for_directions, directions),
    () => direction_codes.map(code => for_directions.decode(code)),
    bytes => DirectionPack.open(bytes).values(),
  )

  for_rotations = RotationCodec.with_bits(32)
  rotation_codes = rotations.map(rotation => for_rotations.encode(rotation))
  time("encode a rotation", i => for_rotations.encode(rotations[i]))
  time("decode a rotation", i => for_rotations.decode(rotation_codes[i]).parts[0].bits())
  time_pack(
    () => RotationPack.write(for_rotations, rotations),
    () => rotation_codes.map(code => for_rotations.decode(code)),
    bytes => RotationPack.open(bytes).values(),
  )

  for (parts, bits) in [(4, 32), (4, 64), (16, 64)] {
    codec = ProportionCodec.with_bits(parts, bits)
    lists = List.filled_by(count, _ => List.filled_by(parts, _ => rng.float()))
    codes = lists.map(weights => codec.encode(weights))
    time("encode {parts} parts in {bits} bits", i => codec.encode(lists[i]))
    time("decode {parts} parts in {bits} bits", i => u64(codec.decode(codes[i])[0]))
    time_pack(
      () => ProportionPack.write(codec, lists),
      () => codes.map(code => codec.decode(code)),
      bytes => ProportionPack.open(bytes).values(),
    )

    keeping = ProportionCodec.with_bits(parts, bits, keep_small_weights: true)
    with_a_tiny_weight = lists.map(weights => weights[1..] + [1e-9])
    time("  keep small weights", i => keeping.encode(lists[i]))
    time("  keep a tiny one in each list", i => keeping.encode(with_a_tiny_weight[i]))
  }
}
