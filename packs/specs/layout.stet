// What the bytes of every kind of pack have in common: a header, and then a code for each item.

import ../../codecs/problems { BadValue }
import ../codes { code_in, is_filled_out }

// The bytes have this header, and then room for that many codes, whatever those are.
pub spec fn is_laid_out(bytes: [u8], header: [u8], count: Int, width: Int) -> Bool {
  bytes.starts_with(header) and is_filled_out(bytes[header.size..], count * width)
}

// The bytes have this header, and then the code that each item gets.
pub spec fn holds_items<Item: Exact>(
  bytes: [u8],
  header: [u8],
  items: [Item],
  width: Int,
  encode: fn(Item) -> u64 fails BadValue,
) -> Bool {
  is_laid_out(bytes, header, items.size, width) and every index, item in items {
    encode(item) returns code and code_in(bytes[header.size..], index, width) == code
  }
}
