// Packs a track of rotations to within a quarter of a degree, and reads it back.

import packed_units { RotationPack }
import vectors { vec3 }
import extra/space { Quat }

fn main() {
  track = [0.0, 100.0, 200.0, 300.0].map(degrees => {
    Quat.from_rotation_vector(vec3(0.0, 0.0, degrees.to_radians()))
  })

  bytes = RotationPack.write_within(track, F64(0.25).to_radians())

  pack = RotationPack.open(bytes)
  Console.print("{pack.count()} rotations of {pack.codec().bits()} bits take {bytes.size} bytes.")
  for frame, rotation in pack.values() {
    Console.print("{components(track[frame])} comes back as {components(rotation)}")
  }
}

fn components(rotation: Quat<F64>) -> Text {
  "({rotation.parts.map(part => part.to_fixed(3)).join(", ")})"
}
