import ./helpers { exact }

test "a number is the same however it's spelled" {
  expect exact(each("1.50", "+01.5", "15e-1", ".15E+1", "150.e-2", "0.{"0".repeat(900)}15e901"))
    == exact("1.5")
}

test "a number too small for a float is 0, and one too large isn't read" {
  expect exact(each("-0", "2e-324", "-1e-999999999", "0e99999999999999999999999")).is_zero()
  expect not exact(each("3e-324", "-1.797e308")).is_zero()
  expect Number.read(each("1.798e308", "-1e99999999999999999999999")) is none
}

test "a short word is a number just when it's a float, and that float is its nearest" {
  var words: List<Text> = [""]
  for _ in 0..6 {
    words = words.flat_map(word => "07.eE+-".char_list().map(symbol => "{word}{symbol}"))
    for word in words { expect Number.read(word)?.to_float() == word.to_float() }
  }
}

test "every float can be read back" (value: F64) {
  expect Number.read("{value}")?.to_float() == if value.is_finite() { some(value) } else { none }
}

test "a half rounds up, whatever the signs" {
  for (dividend, divisor, nearest) in [(5, 2, 3), (-5, 2, -2), (5, -2, -2), (-5, -2, 3)] {
    expect Number.whole(dividend).over(Number.whole(divisor)).round() == nearest
  }
}

type Small = Int where -9 <= it <= 9

test "arithmetic and order agree with floats, whatever the signs" (top: Small, other_top: Small) {
  (bottom, other_bottom) = (each(4, -4), each(2, -2))
  a = Number.whole(top).over(Number.whole(bottom))
  b = Number.whole(other_top).over(Number.whole(other_bottom))
  (x, y) = (F64(top) / F64(bottom), F64(other_top) / F64(other_bottom))
  expect a.plus(b).to_float() == x + y and a.minus(b).to_float() == x - y
  expect a.times(b).to_float() == x * y and a.negated().to_float() == -x
  expect a.is_less(b) == (x < y)
}

test "a plain decimal keeps all of its digits, however large or small it is" {
  large = Number.read_plain("1{"0".repeat(400)}") else panic("that's a decimal")
  small = Number.read_plain(".{"0".repeat(399)}4") else panic("that's a decimal")
  expect Number.whole(12).over(small).over(large).round() == 3
  expect Number.read_plain(each("", ".", "-1", "+1", "1e3", "1.2.3")) is none
}
