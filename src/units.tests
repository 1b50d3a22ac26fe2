pub fn calibration(scale: Str, offset: Str) -> Calibration {
  (some(a), some(b)) = (parse_number(scale), parse_number(offset)) else panic("they're numbers")
  Calibration.new(a, b)
}

fn value_text(count: Int, scale: Str, offset: Str) -> Text {
  var out = List<u8>()
  calibration(scale, offset).put_value(edit out, count)
  out.utf8_lossy()
}

test value_text {
  -7, "1", "0"           => "-7"
  -7, "-20", "3"         => "143"
  29, "0.05", "-1.5"     => "-0.05"
  30, "0.05", "-1.5"     => "0.00"
  0, "-0.5", "-0.00"     => "0.00"
  3, "1.0", "0"          => "3.0"
  1, "0.000000001", "-1" => "-0.999999999"
}

test "the largest values are exact" {
  sign = each("", "-")
  most = "{sign}999999999.999999999"
  expect value_text(4_294_967_295, most, most) == "{sign}4294967295999999995.705032704"
  expect value_text(4_294_967_295, "{sign}999999999", "0") == "{sign}4294967290705032705"
}

// The plain way to put a point into a whole number's text.
pub fn with_point(number: Str, decimals: Int) -> Text {
  if number.strip_prefix("-") is some(rest) { return "-" + with_point(rest, decimals) }
  if decimals == 0 { return number }
  padded = number.pad_start(decimals + 1, '0')
  "{padded[..padded.size - decimals]}.{padded[padded.size - decimals..]}"
}

test "a decimal is written as the plain way would write it" (count: i32, scale: i32) {
  (digits, decimals) = (i128(count) * scale, each(0..=12))
  var out = List<u8>()
  put_decimal(edit out, digits, decimals)
  expect out.utf8_lossy() == with_point("{digits}", decimals)
}
