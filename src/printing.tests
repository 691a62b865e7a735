fn column(number: Int) -> Text {
  var out = List.filled(40, u8(0))
  end = put_column(edit out, 1, number)
  out[1..end].utf8_lossy()
}

test "a number is printed as the library prints it" (number: Int) {
  positive = if number < 0 { -(number + 1) } else { number }
  expect column(positive) == "{positive}\t"
}

test "so are those at each change of length, and every group of four digits" {
  for power in 0..=18 {
    for number in 10.pow(power) - 1..=10.pow(power) + 1 { expect column(number) == "{number}\t" }
  }

  expect column(Int.max_value()) == "{Int.max_value()}\t"
  for group in 0..10_000 { expect column(group * 10_001) == "{group * 10_001}\t" }
}
