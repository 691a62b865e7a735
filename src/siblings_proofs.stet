// When two records name the same id, and the order that a family is sorted into, in memory.
part of siblings

// The text of the record at this offset, unless there's no whole record there.
spec fn record_text(records: [u8], at: Size) -> [u8]? {
  if (try records.get(at + 4)) == 255 and at + 9 > records.size { return none }
  (start, end) = deal.body_at(records, at)
  records.slice(start + text_at, end)
}

// Whether the other record's text begins with every byte of the id's. src/links_proofs.stet shows
// that it's then the same id.
spec fn names_id(records: [u8], id_at: Size, other_at: Size) -> Bool {
  record_text(records, id_at) is some(id)
    and record_text(records, other_at) is some(other)
    and other.starts_with(id)
}

// An item's date, but for its nanoseconds.
spec fn date_of(item: u64) -> Int { Int(item) / (1 << index_bits) }

// The text of an item's link, unless its index leads to no whole record.
spec fn link_of(item: u64, records: [u8], entries: [Entry]) -> [u8]? {
  opaque
  record_text(records, (try entries.get(Int(item & index_mask))).at)
}

spec fn text_is_less(a: u64, b: u64, records: [u8], entries: [Entry]) -> Bool {
  (link_of(a, records, entries) else []).less(link_of(b, records, entries) else [])
}

spec fn are_by_text(items: [u64], records: [u8], entries: [Entry]) -> Bool {
  every at in 1..items.size { not text_is_less(items[at], items[at - 1], records, entries) }
}

spec fn are_in_order(a: u64, b: u64, records: [u8], entries: [Entry]) -> Bool {
  date_of(a) < date_of(b) or (date_of(a) == date_of(b) and not text_is_less(b, a, records, entries))
}

// Reordering some items of one date leaves every date where it was.
proof fn a_tie_keeps_its_dates(before: [u64], after: [u64], date: Int) {
  require is_permutation(after, before), every item in before { date_of(item) == date }
  claim every item in after { date_of(item) == date }
}

// An item's date is the start of the part of its link's text that siblings don't share. So the
// order above is that of the texts, which src/links_proofs.stet shows is by date and id.
pub proof fn dates_agree_with_texts(a: [u8], b: [u8], date_at: Int) {
  require 0 <= date_at,
    date_at + links.date_bytes <= min(a.size, b.size),
    a[..date_at] == b[..date_at]
  require big_endian(a[date_at..][..links.date_bytes])
    < big_endian(b[date_at..][..links.date_bytes])
  claim a.less(b)
}
