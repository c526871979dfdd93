// The lemma that gets from recording one moment to recording many.
part of tape

// The head moves past one free place, so every other has one fewer in front of it.
pub proof fn one_recording(before: Tape, activity: Activity, after: Tape) {
  require records_one(before, activity, after)
  claim records_many(before, 1, after)

  if before.next_free() is some(place) {
    prove free_before(before, place) == 0 by {
      count_range(range_list(0, length), i => is_free_before(before, i, place))
    }

    prove every position in 0..length {
      if position != place and not before.moments[position].is_protected {
        free_before(after, position) == free_before(before, position) - 1
      }
    } by {
      unfold free_before(before, position)
      unfold free_before(after, position)

      // The two counts differ only at the place that was recorded over.
      count_differs_at(
        range_list(0, length),
        place,
        i => is_free_before(before, i, position),
        i => is_free_before(after, i, position),
      )
    }
  }
}
