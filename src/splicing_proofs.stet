// Why splicing and restoring rank a ring. These lemmas call the functions that the rounds do, on
// disk and in memory. They take it that each record reaches the step that it's addressed to.
part of splicing

// Step `id` is `steps[id]`, and `is_left` says which haven't been spliced out.
spec fn are_rings(steps: [Step], is_left: [Bool]) -> Bool {
  is_left.size == steps.size
    and (every step in steps { step.next < steps.size and step.previous < steps.size })
    and every id, step in steps {
      if is_left[id] {
        step.id == id
          and is_left[step.next]
          and steps[step.next].previous == id
          and is_left[step.previous]
          and steps[step.previous].next == id
      }
    }
}

// `after` and `stays` are what a round makes of `steps` and `is_left`.
spec fn is_round(steps: [Step], is_left: [Bool], round: u32, after: [Step], stays: [Bool]) -> Bool {
  are_rings(steps, is_left)
    and after.size == steps.size
    and stays.size == steps.size
    and every id, step in steps {
      stays[id] == (is_left[id] and not is_spliced_out(step, round))
        and if stays[id] {
          is_changed(step, steps[step.previous], steps[step.next], round, after[id])
        } else {
          after[id] == step
        }
    }
}

spec fn is_changed(step: Step, previous: Step, next: Step, round: u32, after: Step) -> Bool {
  told = if is_spliced_out(previous, round) {
    Step { ..step, previous: previous.farewell().1.previous }
  } else {
    step
  }

  if is_spliced_out(next, round) {
    Int(step.length) + next.length <= u32.max_value()
      and after == told.skipping(next.farewell().0).0
  } else {
    after == told
  }
}

// Word goes to just the two neighbors, which both stay. So no step is told twice about one side.
pub proof fn word_goes_to_the_neighbors(
  steps: [Step],
  is_left: [Bool],
  round: u32,
  gone: Int,
  told: Int,
) {
  require are_rings(steps, is_left), 0 <= gone < steps.size, 0 <= told < steps.size
  require is_left[gone], is_spliced_out(steps[gone], round)
  claim (steps[gone].farewell().0.step == told) == (is_left[told] and steps[told].next == gone)
  claim (steps[gone].farewell().1.step == told) == (is_left[told] and steps[told].previous == gone)
  claim if steps[gone].farewell().0.step == told or steps[gone].farewell().1.step == told {
    not is_spliced_out(steps[told], round)
  }
}

pub proof fn a_round_leaves_rings(
  steps: [Step],
  is_left: [Bool],
  round: u32,
  after: [Step],
  stays: [Bool],
) {
  require is_round(steps, is_left, round, after, stays)
  claim are_rings(after, stays)
}

// Where the tour is when it comes to a step. It comes back to the anchor at its end.
pub spec fn arrival(next: u32, place: Int, length: u32) -> Int {
  if next == anchor { length } else { place }
}

// Whether the places of a step and of its next are as `Place` describes.
spec fn is_ranked(step: Step, place: u32, next_place: u32, length: u32, is_in_tour: Bool) -> Bool {
  if is_in_tour {
    Int(place) + step.length == arrival(step.next, next_place, length)
      and arrival(step.next, next_place, length) <= length
  } else {
    step.next != anchor and place >= length and next_place == place
  }
}

spec fn are_ranked(
  steps: [Step],
  is_left: [Bool],
  places: [u32],
  length: u32,
  in_tour: [Bool],
) -> Bool {
  are_rings(steps, is_left)
    and places.size == steps.size
    and in_tour.size == steps.size
    and every id, step in steps {
      if is_left[id] {
        is_ranked(step, places[id], places[step.next], length, in_tour[id])
      }
    }
}

spec fn is_restored(previous: Step, gone: Step, places: [u32], length: u32) -> Bool {
  if Int(previous.length) + gone.length > u32.max_value() { return false }
  (_, splice) = previous.skipping(gone.farewell().0)
  place = places.get(splice.step) else return false
  if place < length and Int(place) + splice.offset > u32.max_value() { return false }
  found = splice.restored(place, length)
  places.get(found.step) == found.place
}

// If the steps that stayed have the right places, then restoring gives the right ones to all. By
// induction, that holds for any number of rounds.
pub proof fn restoring_undoes_a_round(
  steps: [Step],
  is_left: [Bool],
  round: u32,
  after: [Step],
  stays: [Bool],
  places: [u32],
  length: u32,
  in_tour: [Bool],
) {
  require is_round(steps, is_left, round, after, stays),
    are_ranked(after, stays, places, length, in_tour)
  require every id, step in steps {
    if is_left[id] { in_tour[id] == in_tour[step.next] }
  }

  require every id, step in steps {
    if is_left[id] and not stays[id] { is_restored(steps[step.previous], step, places, length) }
  }

  claim are_ranked(steps, is_left, places, length, in_tour)
}
