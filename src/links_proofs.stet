// Why sorting the links by their texts puts siblings in date order.
part of links

spec fn is_earlier(a: Date, b: Date) -> Bool {
  a.seconds < b.seconds or (a.seconds == b.seconds and a.nanoseconds < b.nanoseconds)
}

// Siblings go by date, and then by id.
pub proof fn siblings_sort_by_date(parent: [u8], a: Date, a_id: [u8], b: Date, b_id: [u8]) {
  require a.seconds <= document.undated.seconds, b.seconds <= document.undated.seconds
  claim link_text(parent, a, a_id).less(link_text(parent, b, b_id))
    == (is_earlier(a, b) or (a == b and a_id.less(b_id)))

  same_start(parent + [0], date_text(a) + a_id, date_text(b) + b_id)
  prove link_text(parent, a, a_id) == (parent + [0]) + (date_text(a) + a_id)
  prove link_text(parent, b, b_id) == (parent + [0]) + (date_text(b) + b_id)
  dates_sort(a, a_id, b, b_id)
}

proof fn dates_sort(a: Date, a_id: [u8], b: Date, b_id: [u8]) {
  require a.seconds <= document.undated.seconds, b.seconds <= document.undated.seconds
  claim (date_text(a) + a_id).less(date_text(b) + b_id)
    == (is_earlier(a, b) or (a == b and a_id.less(b_id)))

  spec a_head = 2 * a.seconds + Int(a.nanoseconds > 0)
  spec b_head = 2 * b.seconds + Int(b.nanoseconds > 0)
  spec a_rest = if a.nanoseconds == 0 { a_id } else { big_endian_bytes(a.nanoseconds, 4) + a_id }
  spec b_rest = if b.nanoseconds == 0 { b_id } else { big_endian_bytes(b.nanoseconds, 4) + b_id }
  prove date_text(a) + a_id == big_endian_bytes(a_head, date_bytes) + a_rest
  prove date_text(b) + b_id == big_endian_bytes(b_head, date_bytes) + b_rest
  numbers_sort(a_head, a_rest, b_head, b_rest, date_bytes)
  numbers_sort(a.nanoseconds, a_id, b.nanoseconds, b_id, 4)
}

proof fn numbers_sort(a: Int, a_rest: [u8], b: Int, b_rest: [u8], size: Int) {
  require size >= 0, 0 <= a < pow256(size), 0 <= b < pow256(size)
  claim (big_endian_bytes(a, size) + a_rest).less(big_endian_bytes(b, size) + b_rest)
    == (a < b or (a == b and a_rest.less(b_rest)))

  spec (x, y) = (big_endian_bytes(a, size), big_endian_bytes(b, size))
  big_endian_order(x, y)
  prove (x + a_rest)[..size] == x and (y + b_rest)[..size] == y
  if a == b { same_start(x, a_rest, b_rest) } else { less_before(x + a_rest, y + b_rest, size) }
}

proof fn same_start(start: [u8], a: [u8], b: [u8]) {
  claim (start + a).less(start + b) == a.less(b)

  less_past(start + a, start + b, start.size)
  prove (start + a)[start.size..] == a and (start + b)[start.size..] == b
}

// Whatever follows their NULs, the texts that name one id all come before those of a greater one.
// So no other link comes between siblings.
pub proof fn families_stay_together(a: [u8], a_rest: [u8], b: [u8], b_rest: [u8]) {
  require not a.has(0), not b.has(0), a.less(b)
  decreases a.size
  claim (a + [0] + a_rest).less(b + [0] + b_rest)

  less_past(a, b, 0)
  less_past(a + [0] + a_rest, b + [0] + b_rest, 0)
  if a.size > 0 and b.size > 0 and a[0] == b[0] {
    less_past(a, b, 1)
    less_past(a + [0] + a_rest, b + [0] + b_rest, 1)
    families_stay_together(a[1..], a_rest, b[1..], b_rest)
    prove (a + [0] + a_rest)[1..] == a[1..] + [0] + a_rest
      and (b + [0] + b_rest)[1..] == b[1..] + [0] + b_rest
  }
}

proof fn a_word_starts_with_its_date(date: Date) {
  claim big_endian_bytes((2 * date.seconds + Int(date.nanoseconds > 0)) << 24, 8)[..date_bytes]
    == big_endian_bytes(2 * date.seconds + Int(date.nanoseconds > 0), date_bytes)
}
