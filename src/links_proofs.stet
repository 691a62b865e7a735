// Why sorting the links by their texts puts siblings in date order, and keeps ids apart.
part of links

spec fn is_earlier(a: Date, b: Date) -> Bool {
  a.seconds < b.seconds or (a.seconds == b.seconds and a.nanoseconds < b.nanoseconds)
}

// Siblings go by date, and then by id.
pub proof fn siblings_sort_by_date(parent: [u8], a: Date, a_id: [u8], b: Date, b_id: [u8]) {
  require a.seconds <= document.undated.seconds, b.seconds <= document.undated.seconds
  claim link_text(parent, a, a_id).less(link_text(parent, b, b_id))
    == (is_earlier(a, b) or (a == b and a_id.less(b_id)))

  same_start(parent + [0], date_text(a) + a_id, date_text(b) + b_id)
  dates_sort(a, a_id, b, b_id)
}

proof fn dates_sort(a: Date, a_id: [u8], b: Date, b_id: [u8]) {
  require a.seconds <= document.undated.seconds, b.seconds <= document.undated.seconds
  claim (date_text(a) + a_id).less(date_text(b) + b_id)
    == (is_earlier(a, b) or (a == b and a_id.less(b_id)))

  spec a_head = 2 * a.seconds + Int(a.nanoseconds > 0)
  spec b_head = 2 * b.seconds + Int(b.nanoseconds > 0)
  spec a_rest = if a.nanoseconds == 0 { a_id } else { big_endian_bytes(a.nanoseconds, 4) + a_id }
  spec b_rest = if b.nanoseconds == 0 { b_id } else { big_endian_bytes(b.nanoseconds, 4) + b_id }
  numbers_sort(a_head, a_rest, b_head, b_rest, date_bytes)
}

proof fn numbers_sort(a: Int, a_rest: [u8], b: Int, b_rest: [u8], size: Int) {
  require size >= 0, 0 <= a < pow256(size), 0 <= b < pow256(size)
  claim (big_endian_bytes(a, size) + a_rest).less(big_endian_bytes(b, size) + b_rest)
    == (a < b or (a == b and a_rest.less(b_rest)))

  spec (x, y) = (big_endian_bytes(a, size), big_endian_bytes(b, size))
  big_endian_order(x, y)
}

proof fn same_start(start: [u8], a: [u8], b: [u8]) {
  claim (start + a).less(start + b) == a.less(b)
}

// Whatever follows their NULs, the texts that name one id all come before those of a greater one.
// So no other link comes between siblings.
pub proof fn families_stay_together(a: [u8], a_rest: [u8], b: [u8], b_rest: [u8]) {
  require not a.has(0), not b.has(0), a.less(b)
  decreases a.size
  claim (a + [0] + a_rest).less(b + [0] + b_rest)

  if a.size > 0 and b.size > 0 and a[0] == b[0] {
    families_stay_together(a[1..], a_rest, b[1..], b_rest)
  }
}

// An id's text is the start of no other id's, and of no link's but its own children's.
pub proof fn ids_stay_apart(id: [u8], other: [u8], date: Date, child: [u8]) {
  require not id.has(0), not other.has(0), date.seconds <= document.undated.seconds
  claim id_text(other).starts_with(id_text(id)) == (id == other)
  claim link_text(other, date, child).starts_with(id_text(id)) == (id == other)
}
