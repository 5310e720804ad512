// Lengths of time, and how the protocol writes them.

// This is over 30,000 years, so it only keeps sums from overflowing.
pub const max_millis = 1_000_000_000_000_000

pub type Millis = Int where 0 <= it <= max_millis

// How much later something moves, or earlier if it's negative.
pub type Shift = Int where -max_millis <= it <= max_millis

// Reads minutes and seconds, with up to three decimal places: "38:00" or "0:02.5".
pub fn parse(text: Str) -> Millis? {
  (minute_digits, after_colon) = text.cut(':')
  (second_digits, after_point) = (try after_colon).cut('.')
  decimals = after_point else "0"
  if second_digits.size != 2 or not (1 <= decimals.size <= 3) { return none }

  minutes = try minute_digits.parse_digits(10)
  seconds = try second_digits.parse_digits(10)
  thousandths = try decimals.pad_end(3, '0').parse_digits(10)
  if seconds >= 60 or minutes > max_millis / 60_000 { return none }
  Millis.of(minutes * 60_000 + seconds * 1_000 + thousandths)
}

// Reads a sign and then a time that isn't zero: "-0:10" or "+0:02.5".
pub fn parse_shift(text: Str) -> Shift? {
  is_earlier = text.starts_with("-")
  size = try parse(try text.strip_prefix(if is_earlier { "-" } else { "+" }))
  if size == 0 { return none }
  if is_earlier { -size } else { size }
}

// Writes a time as "37:57.500", or "-0:02.000" if it's negative.
pub fn format(millis: Int) -> Text {
  sign = if millis < 0 { "-" } else { "" }
  size = millis.abs()
  "{sign}{size / 60_000}:{(size / 1_000 % 60).zero_pad(2)}.{(size % 1_000).zero_pad(3)}"
}
