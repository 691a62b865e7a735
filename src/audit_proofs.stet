// Why the audit is enough: a tour whose moves join up can only be in family order.
part of audit

spec fn arrivals_of(visits: [Visit], top: u64) -> [Stop] {
  visits.map(it => it.arrivals()[0])
    + visits.map(it => it.arrivals()[1])
    + [Stop { inside: top, position: 0 }]
}

spec fn departures_of(visits: [Visit], top: u64, length: u32) -> [Stop] {
  visits.map(it => it.departures()[0])
    + visits.map(it => it.departures()[1])
    + [Stop { inside: top, position: length }]
}

// The audit's two sums stand for this.
spec fn moves_join_up(visits: [Visit], top: u64, length: u32) -> Bool {
  opaque
  is_permutation(arrivals_of(visits, top), departures_of(visits, top, length))
}

spec fn moves_at(visits: [Visit], position: Int) -> Int {
  visits.count(it => it.stay.entering == position) + visits.count(it => it.stay.leaving == position)
}

pub proof fn positions_have_no_gap_or_repeat(
  visits: [Visit],
  top: u64,
  length: u32,
  position: Int,
) {
  require moves_join_up(visits, top, length)
  decreases position + 1
  claim moves_at(visits, position) == Int(0 <= position < length)

  if position >= 0 {
    positions_have_no_gap_or_repeat(visits, top, length, position - 1)
    each_move_follows_one(visits, top, length, position)
  }
}

proof fn each_move_follows_one(visits: [Visit], top: u64, length: u32, position: Int) {
  require moves_join_up(visits, top, length)
  claim moves_at(visits, position - 1) + Int(position == 0)
    == moves_at(visits, position) + Int(position == length)

  spec ends = arrivals_of(visits, top)
  spec starts = departures_of(visits, top, length)
  permutation_sum(ends, starts, stop => Int(stop.position == position))
  prove ends.count(stop => stop.position == position)
    == starts.count(stop => stop.position == position)
  prove visits.map(it => it.arrivals()[0]).count(stop => stop.position == position)
    == visits.count(it => it.stay.entering == position - 1)
  prove visits.map(it => it.arrivals()[1]).count(stop => stop.position == position)
    == visits.count(it => it.stay.leaving == position - 1)
  prove visits.map(it => it.departures()[0]).count(stop => stop.position == position)
    == visits.count(it => it.stay.entering == position)
  prove visits.map(it => it.departures()[1]).count(stop => stop.position == position)
    == visits.count(it => it.stay.leaving == position)
}

// An input with a repeated or an empty id is refused.
spec fn ids_differ(visits: [Visit], top: u64) -> Bool {
  every a in visits {
    a.id != top and every b in visits { a.id != b.id or a == b }
  }
}

// Rows are printed in the order that they're entered, and with the depth at that position.
pub spec fn depth_at(row: Int, position: Int) -> Int { 2 * row - position }

spec fn row_at(visits: [Visit], position: Int) -> Int {
  visits.count(it => it.stay.entering < position)
}

spec fn depth_of(visits: [Visit], visit: Visit) -> Int {
  depth_at(row_at(visits, visit.stay.entering), visit.stay.entering)
}

// Where the tour is, going by the move before this position.
spec fn inside_at(visits: [Visit], top: u64, position: Int) -> u64 {
  opaque
  if visits.first_where(it => it.stay.entering == position - 1) is some(entered) {
    return entered.id
  }

  if visits.first_where(it => it.stay.leaving == position - 1) is some(left) { return left.parent }
  top
}

spec fn has_one_move_each(visits: [Visit]) -> Bool {
  every a in visits {
    every b in visits {
      a.stay.entering != b.stay.leaving
        and (a == b or (a.stay.entering != b.stay.entering and a.stay.leaving != b.stay.leaving))
    }
  }
}

proof fn no_position_is_shared(visits: [Visit], top: u64, length: u32) {
  require moves_join_up(visits, top, length)
  claim has_one_move_each(visits)

  prove every i, a in visits {
    every j, b in visits {
      a.stay.entering != b.stay.leaving
        and (i >= j or (a.stay.entering != b.stay.entering and a.stay.leaving != b.stay.leaving))
    }
  } by {
    positions_have_no_gap_or_repeat(visits, top, length, a.stay.entering)
    positions_have_no_gap_or_repeat(visits, top, length, a.stay.leaving)
  }
}

spec fn is_on_the_way(visits: [Visit], top: u64, visit: Visit) -> Bool {
  inside_at(visits, top, visit.stay.entering) == visit.parent
    and inside_at(visits, top, visit.stay.leaving) == visit.id
}

proof fn moves_start_where_the_tour_is(visits: [Visit], top: u64, length: u32) {
  require moves_join_up(visits, top, length)
  claim every visit in visits { is_on_the_way(visits, top, visit) }

  no_position_is_shared(visits, top, length)
  spec ends = arrivals_of(visits, top)
  prove every stop in ends { inside_at(visits, top, stop.position) == stop.inside }
}

// The documents that the tour is inside, from the top down.
spec fn path_at(visits: [Visit], position: Int) -> [Visit] {
  opaque

  decreases position

  if position <= 0 { return [] }
  before = path_at(visits, position - 1)
  if visits.first_where(it => it.stay.entering == position - 1) is some(entered) {
    return before + [entered]
  }

  before[..max(before.size - 1, 0)]
}

spec fn is_open(visit: Visit, position: Int) -> Bool {
  visit.stay.entering < position <= visit.stay.leaving
}

spec fn is_path(visits: [Visit], top: u64, position: Int, path: [Visit]) -> Bool {
  path.size == depth_at(row_at(visits, position), position)
    and inside_at(visits, top, position)
      == (if path.size == 0 { top } else { path[path.size - 1].id })
    and (every k, it in path {
      visits.has(it) and is_open(it, position) and depth_of(visits, it) == k
    })
    and (every k, it in path {
      it.parent == if k == 0 { top } else { path[k - 1].id }
    })
    and (every it in visits {
      if is_open(it, position) {
        0 <= depth_of(visits, it) < path.size and path[depth_of(visits, it)] == it
      }
    })
    and (every it in visits {
      if it.stay.leaving < position { it.stay.entering < it.stay.leaving }
    })
}

proof fn rows_add_up(visits: [Visit], position: Int) {
  claim row_at(visits, position + 1)
    == row_at(visits, position) + visits.count(it => it.stay.entering == position)
}

proof fn the_path_is_kept(visits: [Visit], top: u64, length: u32, position: Int) {
  require moves_join_up(visits, top, length), ids_differ(visits, top), 0 <= position <= length
  decreases position
  claim is_path(visits, top, position, path_at(visits, position))

  if position == 0 {
    prove path_at(visits, 0).size == 0 by { unfold path_at(visits, 0) 1 }
    prove inside_at(visits, top, 0) == top by { unfold inside_at(visits, top, 0) 1 }
    return
  }

  spec last = position - 1
  spec before = path_at(visits, last)
  the_path_is_kept(visits, top, length, last)
  no_position_is_shared(visits, top, length)
  moves_start_where_the_tour_is(visits, top, length)
  positions_have_no_gap_or_repeat(visits, top, length, last)
  rows_add_up(visits, last)
  if visits.first_where(it => it.stay.entering == last) is some(entered) {
    prove path_at(visits, position) == before + [entered] by { unfold path_at(visits, position) 1 }
    prove inside_at(visits, top, position) == entered.id by {
      unfold inside_at(visits, top, position) 1
    }

    prove row_at(visits, position) == row_at(visits, last) + 1
    entering_extends_the_path(visits, top, last, before, entered)
  } else if visits.first_where(it => it.stay.leaving == last) is some(left) {
    prove path_at(visits, position) == before[..max(before.size - 1, 0)] by {
      unfold path_at(visits, position) 1
    }

    prove inside_at(visits, top, position) == left.parent by {
      unfold inside_at(visits, top, position) 1
    }

    prove row_at(visits, position) == row_at(visits, last)
    leaving_shortens_the_path(visits, top, last, before, left)
  }
}

proof fn entering_extends_the_path(
  visits: [Visit],
  top: u64,
  at: Int,
  path: [Visit],
  entered: Visit,
) {
  require has_one_move_each(visits), is_path(visits, top, at, path)
  require visits.has(entered),
    entered.stay.entering == at,
    inside_at(visits, top, at) == entered.parent
  require inside_at(visits, top, at + 1) == entered.id,
    row_at(visits, at + 1) == row_at(visits, at) + 1
  claim is_path(visits, top, at + 1, path + [entered])
}

proof fn leaving_shortens_the_path(visits: [Visit], top: u64, at: Int, path: [Visit], left: Visit) {
  require has_one_move_each(visits), ids_differ(visits, top), is_path(visits, top, at, path)
  require visits.has(left), left.stay.leaving == at, inside_at(visits, top, at) == left.id
  require inside_at(visits, top, at + 1) == left.parent,
    row_at(visits, at + 1) == row_at(visits, at)
  claim path.size > 0 and is_path(visits, top, at + 1, path[..path.size - 1])
}

// The id that's this many parents up from `id`.
spec fn ancestor(visits: [Visit], id: u64, generations: Int) -> u64 {
  decreases generations

  if generations <= 0 { return id }
  below = ancestor(visits, id, generations - 1)
  if visits.first_where(it => it.id == below) is some(found) { found.parent } else { below }
}

// A document's parent is there, and its depth is the number of its ancestors. So none is circular.
pub proof fn depths_count_ancestors(visits: [Visit], top: u64, length: u32, visit: Visit) {
  require moves_join_up(visits, top, length), ids_differ(visits, top), visits.has(visit)
  claim depth_of(visits, visit) >= 0 and (depth_of(visits, visit) == 0) == (visit.parent == top)
  claim visit.parent == top or any parent in visits {
    parent.id == visit.parent and depth_of(visits, visit) == depth_of(visits, parent) + 1
  }

  positions_have_no_gap_or_repeat(visits, top, length, visit.stay.entering)
  the_path_is_kept(visits, top, length, visit.stay.entering)
  moves_start_where_the_tour_is(visits, top, length)
}

// The rows that come right after a document's, until the tour leaves it, are all its descendants
// and no others.
pub proof fn descendants_follow_at_once(
  visits: [Visit],
  top: u64,
  length: u32,
  head: Visit,
  other: Visit,
  generations: Int,
) {
  require moves_join_up(visits, top, length),
    ids_differ(visits, top),
    visits.has(head),
    visits.has(other)
  claim (generations > 0 and ancestor(visits, other.id, generations) == head.id)
    == (is_open(head, other.stay.entering)
      and generations == depth_of(visits, other) - depth_of(visits, head))

  positions_have_no_gap_or_repeat(visits, top, length, other.stay.entering)
  the_path_is_kept(visits, top, length, other.stay.entering)
  moves_start_where_the_tour_is(visits, top, length)
  spec path = path_at(visits, other.stay.entering)
  if generations > 0 {
    ancestors_are_the_path(visits, top, other, path, generations)
  }
}

proof fn ancestors_are_the_path(
  visits: [Visit],
  top: u64,
  visit: Visit,
  path: [Visit],
  generations: Int,
) {
  require ids_differ(visits, top), visits.has(visit), generations > 0
  require visit.parent == (if path.size == 0 { top } else { path[path.size - 1].id })
  require every k, it in path {
    visits.has(it) and it.parent == if k == 0 { top } else { path[k - 1].id }
  }

  decreases generations
  claim ancestor(visits, visit.id, generations)
    == if generations > path.size { top } else { path[path.size - generations].id }

  if generations > 1 {
    ancestors_are_the_path(visits, top, visit, path, generations - 1)
  }
}

// The lemmas above aren't empty: a folder with one document in it meets their conditions.
pub proof fn a_right_tour_joins_up(folder: Visit, memo: Visit) {
  require folder == Visit { id: 1, parent: 0, stay: Stay { entering: 0, leaving: 3 } }
  require memo == Visit { id: 2, parent: 1, stay: Stay { entering: 1, leaving: 2 } }
  claim moves_join_up([folder, memo], 0, 4) and ids_differ([folder, memo], 0)
}
