fn columns(numbers: [Int]) -> Text {
  var out = List.filled(24 * numbers.size, u8(0)), numerals = Numerals {}, at = 0
  for number in numbers { at = numerals.put(edit out, at, number) }
  out[..at].utf8_lossy()
}

fn check_printing(numbers: [Int]) {
  expect columns(numbers) == numbers.map(number => "{number}\t").join("")
}

test "rising numbers are printed as the library prints them" (numbers: List<Int>) {
  check_printing(numbers.map(number => if number < 0 { -(number + 1) } else { number }).sorted())
}

test "so are those at each change of length, and every group of four digits" {
  for power in 0..=18 {
    check_printing([10.pow(power) - 1, 10.pow(power), 10.pow(power) + 1])
  }

  check_printing([Int.max_value()])
  check_printing(List.filled_by(21_000, number => number))
}
