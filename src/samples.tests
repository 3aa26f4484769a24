// Helpers that write the pages for tests.

// A signature from this many minutes after nine.
pub fn signed(name: Str, minute: Int = 0) -> Text {
  "{name} {(9 + minute / 60).zero_pad(2)}:{(minute % 60).zero_pad(2)}, 1 March 2027 (UTC)"
}
