// Times are read and shown in seconds, and kept in whole milliseconds so that their sums are exact.
import ./refusal { Refusal }

pub const max_millis = 86_400_000  // One day.

// The length of a phase or a period.
pub type Millis = Int where 1 <= it <= max_millis

// How far a reading may be from the truth.
pub type Tolerance = Int where 0 <= it <= max_millis

type Seconds = Decimal(3)

// Reads a number of seconds, such as "2.5" or "2.5s", as milliseconds.
fn read_millis(text: Str) -> Int? { Seconds.read(text.trim_suffix("s"))?.units }

pub fn read_length(text: Str) -> Millis {
  if read_millis(text) is some(millis) and Millis.of(millis) is some(length) { return length }

  fail Refusal { message: "\"{text}\" isn't a time from 0.001 to 86400 s, with at most 3 decimals" }
}

pub fn read_tolerance(text: Str) -> Tolerance {
  if read_millis(text) == 0 { 0 } else { read_length(text) }
}

// Writes milliseconds as seconds, with no unit: 2500 is "2.5".
pub fn show(millis: Int) -> Text { Seconds.units(millis).text().without_trailing_zeros() }

expect read_length("2.5s") == 2500
expect read_length(each("", "s", "0", "-1", "0.0005", "86400.001", "soon")) fails Refusal { .. }
expect show(10_000) == "10" and show(50) == "0.05" and show(0) == "0"

test "a length reads back" (length: Millis) { expect read_length(show(length)) == length }
