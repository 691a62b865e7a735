// Why the tour's links give family order, though leaves and folds are spliced out as it's built.
// These lemmas take it that each record reaches the step that it's addressed to.
part of positions

// The tour with only its leaves spliced out. Each step has a place, and a step that comes next.
spec data Tour { places: List<Int>, nexts: List<Int>, length: u32 }

spec fn Tour.place(self, step: Int) -> Int { @places.get(step) else 0 }

spec fn Tour.next(self, step: Int) -> Int { @nexts.get(step) else 0 }

spec fn Tour.links(self, step: Int, next: u32, length: Int) -> Bool {
  @next(step) == next and @place(step) + length == splicing.arrival(next, @place(next), @length)
}

spec fn Tour.has_outside(self, outside: Outside?) -> Bool {
  found = outside else return true
  @links(Int(found.step) + 1, found.after, found.length)
}

spec fn Tour.has_inside(self, step: u32, inside: Inside) -> Bool {
  next = if inside.first == 0 { Int(step) + 1 } else { inside.first }
  @next(step) == next
    and @place(step) + Int(step != splicing.anchor) + inside.leaves == @place(next)
}

// If a document's steps are ranked and its fold is restored, the tour has both of its records. Each
// step also learns which comes before it.
pub proof fn steps_keep_their_records(outside: Outside, inside: Inside, tour: Tour) {
  require outside.step % 2 == 0, Int(inside.leaves) + outside.length < u32.max_value()
  claim match join(outside, inside) {
    :folded(step, change, fold) => {
      step.id == outside.step
        and step.previous == outside.before
        and fold.step == step.id
        and change.step == step.next
        and change.previous == step.id
        and if tour.links(step.id, step.id + 1, fold.offset)
            and tour.next(step.id + 1) == step.next
            and tour.place(step.id) + step.length
              == splicing.arrival(step.next, tour.place(step.next), tour.length) {
                tour.has_outside(outside) and tour.has_inside(outside.step, inside)
              }
    }
    :apart(entering, leaving) => {
      entering.id == outside.step
        and entering.previous == outside.before
        and leaving.id == outside.step + 1
        and leaving.previous == inside.last
        and if tour.links(entering.id, entering.next, entering.length)
            and tour.links(leaving.id, leaving.next, leaving.length) {
              tour.has_outside(outside) and tour.has_inside(outside.step, inside)
            }
    }
  }
}

// A leaf is a child that `Parents.may_have` rules out.
data Child { document: u32, is_leaf: Bool } where 0 < document < is_id

// The chain of a family's first `count` children.
spec fn chain_of(parent: u32, children: [Child], count: Int) -> Chain {
  require parent < is_id, 0 <= count <= children.size < is_id
  decreases count
  claim result.parent == parent and own_length(parent) <= result.length <= 2 * count + 1
  claim result.latest == enter(parent) or result.latest % 2 == 1

  if count == 0 { return Chain(parent) }
  (chain, child) = (chain_of(parent, children, count - 1), children[count - 1])
  if child.is_leaf {
    chain.with_leaf(child.document).0
  } else {
    chain.with_branch(child.document).0
  }
}

// The tour has every record that the family's chain gives.
spec fn Tour.has_family(self, parent: u32, children: [Child]) -> Bool {
  require parent < is_id, children.size < is_id

  (inside, last) = chain_of(parent, children, children.size).closed()
  @has_inside(inside.step, inside) and @has_outside(last) and every index, child in children {
    child.is_leaf or @has_outside(chain_of(parent, children, index).with_branch(child.document).1)
  }
}

// Where a child is entered and left, once the leaves are restored.
spec fn Tour.stay(self, parent: u32, children: [Child], index: Int) -> (Int, Int) {
  require parent < is_id, 0 <= index < children.size < is_id

  document = children[index].document
  if not children[index].is_leaf { return (@place(enter(document)), @place(leave(document))) }
  leaf = chain_of(parent, children, index).with_leaf(document).1
  (@place(leaf.step) + leaf.offset, @place(leaf.step) + leaf.offset + 1)
}

// The position after the parent is entered and its first `count` children are left.
spec fn Tour.after(self, parent: u32, children: [Child], count: Int) -> Int {
  require parent < is_id, 0 <= count <= children.size < is_id

  if count == 0 {
    @place(2 * parent) + Int(parent != collection)
  } else {
    @stay(parent, children, count - 1).1 + 1
  }
}

// The tour goes straight from a parent to its first child, from each child to the next in the list,
// and from the last back to the parent.
pub proof fn children_follow_in_order(tour: Tour, parent: u32, children: [Child]) {
  require parent < is_id, children.size < is_id, tour.has_family(parent, children)
  claim every index in 0..children.size {
    tour.stay(parent, children, index).0 == tour.after(parent, children, index)
  }

  claim tour.place(2 * parent + 1) == tour.after(parent, children, children.size)

  prove every index in 0..children.size {
    tour.stay(parent, children, index).0 == tour.after(parent, children, index)
  } by {
    the_inside_stays(parent, children, index + 1, children.size)
  }

  the_inside_stays(parent, children, 0, children.size)
}

// Each step's link back, which splicing relies on, names the step that links to it.
pub proof fn links_back_are_right(tour: Tour, parent: u32, children: [Child]) {
  require parent < is_id, children.size < is_id, tour.has_family(parent, children)
  claim tour.next(chain_of(parent, children, children.size).closed().0.last) == 2 * parent + 1
  claim if chain_of(parent, children, children.size).closed().1 is some(last) {
    tour.next(last.before) == last.step
  }

  claim every index, child in children {
    if not child.is_leaf
        and chain_of(parent, children, index).with_branch(child.document).1 is some(outside) {
      tour.next(outside.before) == outside.step
    }
  }

  the_inside_stays(parent, children, 0, children.size)
  prove every count in 0..children.size + 1 {
    tour.leads_to_latest(chain_of(parent, children, count))
  } by {
    the_latest_is_linked(tour, parent, children, count)
  }
}

spec fn Tour.leads_to_latest(self, chain: Chain) -> Bool {
  chain.latest % 2 == 0 or @next(chain.before_latest) == Int(chain.latest) - 1
}

proof fn the_latest_is_linked(tour: Tour, parent: u32, children: [Child], count: Int) {
  require parent < is_id, 0 <= count <= children.size < is_id, tour.has_family(parent, children)
  decreases count
  claim tour.leads_to_latest(chain_of(parent, children, count))

  if count > 0 {
    the_latest_is_linked(tour, parent, children, count - 1)
    the_inside_stays(parent, children, count, children.size)
  }
}

// The first branch settles a chain's Inside.
proof fn the_inside_stays(parent: u32, children: [Child], from: Int, to: Int) {
  require parent < is_id, 0 <= from <= to <= children.size < is_id
  decreases to
  claim chain_of(parent, children, to).inside.step == enter(parent)
  claim if chain_of(parent, children, from).latest % 2 == 1 {
    chain_of(parent, children, to).latest % 2 == 1
      and chain_of(parent, children, to).inside == chain_of(parent, children, from).inside
  }

  if to > 0 {
    the_inside_stays(parent, children, min(from, to - 1), to - 1)
  }
}
