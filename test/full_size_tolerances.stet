// Packs a million mostly plain items of each kind to a tolerance, with the built package.

import packed_units { BadItem, DirectionPack, ProportionPack, RotationPack }
import vectors { vec3 }
import extra/space { Quat }
import ./checks { check, offer_of }

const count = 1_000_000
const detailed_count = 1000

// Every item is the plain one, but for a run of detailed ones from `start`.
fn mostly_plain(plain: List<F64>, start: Size) -> List<List<F64>> {
  var lists = List.filled(count, plain)
  for k in 1..=detailed_count {
    for j in 1..=plain.size {
      lists[start + k - 1][j - 1] = F64(2 + k * j * j % 997).sqrt()
    }
  }

  lists
}

fn check_directions(start: Size) {
  directions = mostly_plain([0.0, 0.0, 1.0], start).map(v => vec3(v[0], v[1], v[2]))
  pack = DirectionPack.open(DirectionPack.write_within(directions, 1e-5))
  check(pack.codec().bits() == 37, "directions get the smallest budget")

  offer = offer_of(() => DirectionPack.write_within(directions, 1e-12))
  check(
    offer is some(finest) and finest.is_near(6.585e-10, 1e-13),
    "directions are offered the finest tolerance",
  )
}

fn check_rotations(start: Size) {
  rotations =
    mostly_plain([0.0, 0.0, 0.0, 1.0], start).map(q => Quat { parts: [q[0], q[1], q[2], q[3]] })
  pack = RotationPack.open(RotationPack.write_within(rotations, 1e-5))
  check(pack.codec().bits() == 56, "rotations get the smallest budget")

  offer = offer_of(() => RotationPack.write_within(rotations, 1e-12))
  check(
    offer is some(finest) and finest.is_near(1.284e-6, 1e-9),
    "rotations are offered the finest tolerance",
  )
}

fn check_proportions(start: Size) {
  lists = mostly_plain([1.0, 0.0, 0.0, 0.0], start)
  bytes = ProportionPack.write_within(4, lists, 1e-6)
  pack = ProportionPack.open(bytes)
  check(
    pack.codec().total() == 756_152 and pack.codec().bits() == 56 and bytes.size == 7_000_008,
    "proportions get the smallest budget",
  )

  offer = offer_of(() => ProportionPack.write_within(4, lists, 1e-7))
  check(offer == 1.5620844204573076e-7, "proportions are offered the finest tolerance")
}

fn check_bad_items() {
  var lists = mostly_plain([1.0, 0.0, 0.0, 0.0], count - detailed_count)
  lists[500_001] = [0.0, 0.0, 0.0, 0.0]
  lists[999_999] = [1.0, -1.0, 1.0, 1.0]
  for tolerance in [1e-6, 1e-7, -1.0] {
    _ = ProportionPack.write_within(4, lists, tolerance) catch BadItem {
      index: 500_001,
      problem: :all_zero,
    } {
      continue
    }

    panic("a bad item wasn't refused")
  }
}

fn main() {
  for start in [0, count / 2, count - detailed_count] {
    check_directions(start)
    check_rotations(start)
    check_proportions(start)
  }

  check_bad_items()
}
