// Helpers for the scripts in this folder. A script can't import a .tests file, so the tests in
// tests/ get `offer_of` from here too.

import packed_units { BadItem, BadSetup }

pub fn check(holds: Bool, rule: Str) {
  if not holds { panic("it isn't true that {rule}") }
}

// The tolerance that a call offers, if it refuses the one that it was given.
pub fn offer_of(write: fn() -> List<u8> fails BadItem | BadSetup) -> F64? {
  _ = write() catch BadSetup.tolerance_too_fine(offered) { return offered }
  none
}
