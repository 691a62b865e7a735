test "a line's first four columns are read, and the rest are left alone" {
  document = parse("a b\t<x@y>\t2024-03-09\t007\tRe: lunch\t\t")
  expect document.id == "a b".bytes and document.parent == "<x@y>".bytes and document.pages == 7
  expect parse("folder\t\t\t0").parent.is_empty()
}

test "each mistake is named" {
  expect parse(each("", "a", "a\t\t2024-03-09", "a,,2024-03-09,1")) fails :few_columns
  expect parse("\tb\t\t1") fails :empty_id
  expect parse(each("a\0\tb\t\t1", "a\tb\0\t\t1")) fails :nul_in_id
}

test "a date has to exist, and a time has to name its zone" {
  date = each("2023-02-29", "9/3/2024", "2024-3-9", "2024-03-09T17:30:00", " ", "2024-03-09 ")
  expect parse("a\t\t{date}\t1") fails :bad_date
}

test "a page count is only digits" {
  pages = each("", "-1", "+1", "1.5", " 1", "9223372036854775808")
  expect parse("a\t\t\t{pages}") fails :bad_pages
}

test "dates sort by the moment that they name, and no date sorts last" {
  rising = [
    "0000-01-01",
    "1969-12-31T23:59:59.5Z",
    "1970-01-01",
    "2024-03-10T01:00:00+02:00",
    "2024-03-09T23:30:00Z",
    "2024-03-09T23:30:00.000000001Z",
    "2024-03-10",
    "2024-03-09T20:00:00-05:00",
    "9999-12-31T23:59:59.999999999Z",
    "",
  ]

  for i in 1..rising.size {
    (earlier, later) = (try parse_date(rising[i - 1]), try parse_date(rising[i]))
    expect (earlier.seconds, earlier.nanoseconds) < (later.seconds, later.nanoseconds)
  }

  expect parse_date("2024-03-10") == parse_date("2024-03-10T02:00:00+02:00")
}

test is_header {
  "id\tparent\tdate\tpages"        => true
  "id\tparent\tdate\tpages\ttitle" => true
  "id\tparent\tdate\tpagesize"     => false
  "id\tparent\tdate\tpages\tx\r"   => true
  "id\tparent\tdate\tpages\tx\ra"  => false
  "a\t\t2024-03-09\t1"             => false
}
