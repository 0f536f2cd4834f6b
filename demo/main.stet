// Packs what a game might send about a character: where it looks, how it's turned, and how its
// animations are blended.

import packed_units { DirectionCodec, ProportionCodec, RotationCodec }
import vectors { vec3 }
import extra/space { Quat }

fn main() {
  show_direction()
  show_rotations()
  show_blend()
}

// Name a budget, and see how far off a direction can be.
fn show_direction() {
  codec = DirectionCodec.with_bits(16)
  code = codec.encode(vec3(0.48, -0.6, 0.64))
  gaze = codec.decode(code)
  Console.print("A direction in {codec.bits()} bits is within {degrees(codec.max_error())}.")
  Console.print("  0.48, -0.6, 0.64 -> {code} -> {numbers([gaze.x, gaze.y, gaze.z])}")
}

// Name a tolerance, and see what it costs and how real data fares.
fn show_rotations() {
  codec = RotationCodec.with_tolerance(F64(0.25).to_radians())
  frames = List.filled_by(600, frame => {
    Quat.from_rotation_vector(vec3(0.1, 0.9, 0.3).scale(F64(frame) / 100.0))
  })

  report = codec.report(frames)
  Console.print("A rotation within 0.25 degrees takes {codec.bits()} bits.")
  if report.worst_index is some(frame) {
    Console.print(
      "  The worst of 600 frames is number {frame}, off by {degrees(report.worst_error)}."
    )
  }
}

// Name a total, and get shares that add up to it.
fn show_blend() {
  codec = ProportionCodec.with_total(parts: 3, total: 100)
  code = codec.encode([1.0, 1.0, 1.0])
  Console.print("Three percentages take {codec.bits()} bits.")
  Console.print("  a third each -> {code} -> {codec.decode(code)}")
}

fn degrees(radians: F64) -> Text { "{radians.to_degrees().to_fixed(3)} degrees" }

fn numbers(values: [F64]) -> Text { values.map(value => value.to_fixed(3)).join(", ") }
