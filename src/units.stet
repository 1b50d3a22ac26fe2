// Turns a sensor's counts into real units, exactly.

const max_digits = 9  // On each side of the point.

pub type Decimals = Int where 0 <= it <= max_digits

// A number as it was written: -1.50 has the digits -150, and 2 decimals.
pub data Written { digits: Int, decimals: Decimals = 0 }

// Reads an optional minus, 1 to 9 digits, and optionally a point and 1 to 9 more.
pub fn parse_number(word: Str) -> Written? {
  (whole, fraction) = word.trim_prefix("-").cut('.')
  var number = Written { digits: try parse_digits(whole) }
  if fraction is some(text) {
    rest = try parse_digits(text)
    number = Written { digits: number.digits * 10.pow(text.size) + rest, decimals: text.size }
  }

  if word.starts_with("-") { number.digits = -number.digits }
  number
}

fn parse_digits(text: Str) -> Int? {
  if text.size > max_digits { none } else { text.parse_digits(10) }
}

// `scale` and `offset` are in steps of a value's last decimal. By default, a value is its count.
pub data Calibration { scale: Int = 1, offset: Int = 0, decimals: Decimals = 0 }

pub fn Calibration.new(scale: Written, offset: Written) -> Calibration {
  decimals = max(scale.decimals, offset.decimals)
  Calibration {
    scale: scale.digits * 10.pow(decimals - scale.decimals),
    offset: offset.digits * 10.pow(decimals - offset.decimals),
    decimals,
  }
}
