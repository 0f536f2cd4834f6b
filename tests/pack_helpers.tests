// Helpers for the tests of each kind of pack.

import codec
import random

pub fn hex(text: Str) -> List<u8> {
  codec.from_hex(text.replace(" ", "")) else panic("the text is hexadecimal")
}

// Writes a pack from the words of the format, with none of the package's code.
pub fn by_hand(kind: u8, settings: [Int], codes: [u64], width: Int) -> List<u8> {
  var bytes: List<u8> = [kind]
  for number in settings + [codes.size] {
    var left = number
    while left >= 128 {
      bytes.push(u8(128 + left % 128))
      left /= 128
    }

    bytes.push(u8(left))
  }

  for bit in 0..codes.size * width {
    if bit % 8 == 0 { bytes.push(0) }
    bytes[bytes.size - 1] += u8((codes[bit / width] >> (bit % width)) & 1) << (bit % 8)
  }

  bytes
}

// Returns every copy of the bytes that has one bit flipped, or one byte lost or added.
pub fn damaged_copies(bytes: [u8], edit rng: random.Rng) -> List<List<u8>> {
  var copies = List<List<u8>>()
  for at, byte in bytes {
    (before, after) = (bytes[..at], bytes[at + 1..])
    for bit in 0..8 { copies.push(before + [byte ^ (u8(1) << bit)] + after) }
    copies.push(before + after)
    copies.push(before + [byte, u8(rng.below(256))] + after)
    copies.push(before + [byte | 0x80, 0] + after)  // This pads a number.
  }

  copies
}
