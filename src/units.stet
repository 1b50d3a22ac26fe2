// Turns a sensor's counts into real units, exactly.

const max_digits = 9  // On each side of the point.

pub type Decimals = Int where 0 <= it <= max_digits

// A number as it was written: -1.50 has the digits -150, and 2 decimals.
pub data Written { digits: Int, decimals: Decimals = 0 }

// Reads an optional minus, 1 to 9 digits, and optionally a point and 1 to 9 more.
pub fn parse_number(word: Str) -> Written? {
  (whole, fraction) = word.trim_prefix("-").cut('.')
  var number = Written { digits: try parse_digits(whole) }
  if fraction is some(text) {
    rest = try parse_digits(text)
    number = Written { digits: number.digits * 10.pow(text.size) + rest, decimals: text.size }
  }

  if word.starts_with("-") { number.digits = -number.digits }
  number
}

fn parse_digits(text: Str) -> Int? {
  if text.size > max_digits { none } else { text.parse_digits(10) }
}

// `scale` and `offset` are in steps of a value's last decimal. By default, a value is its count.
pub data Calibration { scale: Int = 1, offset: Int = 0, decimals: Decimals = 0 }

pub fn Calibration.new(scale: Written, offset: Written) -> Calibration {
  decimals = max(scale.decimals, offset.decimals)
  Calibration {
    scale: scale.digits * 10.pow(decimals - scale.decimals),
    offset: offset.digits * 10.pow(decimals - offset.decimals),
    decimals,
  }
}

// Returns the value in steps of its last decimal.
pub fn Calibration.value_of(self, count: Int) -> i128 { i128(count) * @scale + @offset }

pub inline fn Calibration.put_value(self, edit out: List<u8>, count: Int) {
  claim out == old out + decimal_text(count * @scale + @offset, @decimals)

  put_decimal(edit out, @value_of(count), @decimals)
}

// Writes `digits` with a point before the last `decimals` of them. The whole part of any value fits
// in an Int, since it's at most 2^32 * 10^9. It's inline so that raw counts stay quick to write.
pub inline fn put_decimal(edit out: List<u8>, digits: i128, decimals: Size) {
  claim out == old out + decimal_text(digits, decimals)

  if decimals == 0 {
    out.extend_number(Int(digits), 10)
    return
  }

  one = 10.pow(decimals)
  if digits < 0 { out.push('-') }
  out.extend_number(Int(digits.abs() / one), 10)
  put_fraction(edit out, Int(digits.abs() % one), one)
}

// Writes a point and the decimals of `fraction / one`, where `one` is a power of ten.
pub inline fn put_fraction(edit out: List<u8>, fraction: Int, one: Int) {
  claim out == old out + ['.'] + signed_decimal(one + fraction)[1..]

  // A leading 1 keeps the fraction's zeros, and the point then takes its place.
  point = out.size
  out.extend_number(one + fraction, 10)
  out[point] = '.'
}

pub spec fn decimal_text(digits: Int, decimals: Size) -> [u8] {
  if decimals == 0 { return signed_decimal(digits) }

  (size, one) = (max(digits, -digits), 10.power(decimals))
  unsigned = signed_decimal(size / one) + ['.'] + signed_decimal(one + size % one)[1..]
  if digits < 0 { ['-'] + unsigned } else { unsigned }
}
