# Notes

## Open questions about the spec
SPEC.md is a short brief, so these were decided here. The owner may want them otherwise.
- **Does a document with a missing parent get pages?** Yes. It heads a family of its own, after all the complete families, and is flagged.
- **Does a document with circular ancestry get pages?** No. It can't follow its parent, and cutting the circle would invent a hierarchy. It's listed at the end, flagged, as is everything inside it.
- **What if two documents have the same id?** Their children can't be told apart, so the whole input is refused, with the lines at fault.
- **How are siblings with the same date, or none, ordered?** Undated ones come last, and ties go by id, so the order of arrival never changes a page number.

## Rules that must always hold
1. Every document that I hand in comes out exactly once, unchanged.
2. Every document is followed immediately by all its descendants, and is one level deeper than its parent.
3. Siblings are in date order.
4. Page numbers start at 1, and have no gaps or overlaps.
5. I'm told of every document whose parent is missing or whose ancestry is circular.
6. However many documents there are, the command stays within the memory that I give it, and never follows parent links around the disk.
7. A run that fails says so, and never leaves a partial result in my output file.
