// What makes no difference to a delay, and the lemmas that delay.stet's claims need.
part of delay

// A letter with no arrival date never changes a learned delay, and nor does a mention. Any number
// of them can be added, removed or changed.
pub proof fn undated_letters_are_ignored(letters: [Letter], other: [Letter], direction: Direction) {
  require learn(letters).of(direction).basis == :learned
  require identical(dated(letters, direction), dated(other, direction))
  claim learn(other).of(direction) == learn(letters).of(direction)

  // This step only makes the proof quicker.
  prove identical(exact_timings(other, direction), exact_timings(letters, direction))
}

// Whether `other` has each mention of this letter that `letters` has, from the same day.
spec fn has_mentions_of(letter: Letter, letters: [Letter], other: [Letter]) -> Bool {
  every reply in letters {
    if is_acknowledgment_of(reply, letter) {
      any twin in other {
        is_acknowledgment_of(twin, letter) and twin.written == reply.written
      }
    }
  }
}

// The two directions are estimated separately. If two logs have the same letters going one way, and
// those were mentioned on the same days, nothing else in them makes a difference to that estimate.
pub proof fn directions_are_separate(letters: [Letter], other: [Letter], direction: Direction) {
  require identical(going(letters, direction), going(other, direction))
  require every letter in going(letters, direction) {
    has_mentions_of(letter, letters, other) and has_mentions_of(letter, other, letters)
  }

  claim learn(other).of(direction) == learn(letters).of(direction)

  prove every letter in going(letters, direction) {
    first_acknowledged(other, letter) == first_acknowledged(letters, letter)
  }

  prove every letter in going(letters, direction) {
    timing_of(other, letter) == timing_of(letters, letter)
  }

  times_same(letters, other, going(letters, direction))
  prove identical(timings_of(other, direction), timings_of(letters, direction))
  prove identical(exact_timings(other, direction), exact_timings(letters, direction))
}

// By induction, letters that each have the same timing in two logs give the same list of them.
proof fn times_same(letters: [Letter], other: [Letter], part: [Letter]) {
  require every letter in part { timing_of(other, letter) == timing_of(letters, letter) }
  claim identical(timed(other, part), timed(letters, part))

  if part.size > 0 { times_same(letters, other, part[..part.size - 1]) }
}

// So however quick or slow the letters going the other way were, and whether or not they arrived at
// all, this direction's estimate stays the same.
pub proof fn other_arrivals_are_ignored(
  letters: [Letter],
  retimed: [Letter],
  direction: Direction,
) {
  require retimed.size == letters.size
  require every i in 0..letters.size {
    identical(retimed[i], Letter { ..letters[i], arrival: retimed[i].arrival })
      and (letters[i].direction != direction or retimed[i].arrival == letters[i].arrival)
  }

  claim learn(retimed).of(direction) == learn(letters).of(direction)

  directions_are_separate(letters, retimed, direction)
}

// And letters going the other way that mention nothing can be added, removed, redated or
// rewritten, anywhere in the log and in any number.
pub proof fn other_letters_are_ignored(letters: [Letter], other: [Letter], direction: Direction) {
  require identical(bearing_on(letters, direction), bearing_on(other, direction))
  claim learn(other).of(direction) == learn(letters).of(direction)

  // In each log, the letters going this way are all among those that bear on it.
  keeps_direction(letters, direction)
  keeps_direction(other, direction)
  directions_are_separate(letters, other, direction)
}

spec fn bearing_on(letters: [Letter], direction: Direction) -> [Letter] {
  letters.filter(letter => {
    letter.direction == direction or letter.mentions.size > 0 or letter.answers.size > 0
  })
}

proof fn keeps_direction(letters: [Letter], direction: Direction) {
  claim identical(going(bearing_on(letters, direction), direction), going(letters, direction))
}

// Entering, changing or clearing any number of returns changes neither delay, since both are what
// they would be with none.
pub proof fn returns_are_ignored(letters: [Letter]) {
  spec cleared = letters.map(letter => letter.without_return())
  claim learn(cleared) == learn(letters)

  // No letter's timing depends on a return, and so neither list of timings does.
  prove every letter in letters {
    timing_of(cleared, letter.without_return()) == timing_of(letters, letter)
  }

  prove every direction: Direction {
    identical(timings_of(cleared, direction), timings_of(letters, direction))
      and identical(exact_timings(cleared, direction), exact_timings(letters, direction))
  } by {
    times_alike(letters, cleared, letters, direction)
    times_each(cleared, direction)
    times_each(letters, direction)
  }
}

// By induction, the letters in `part` have the same timings with and without their returns.
proof fn times_alike(letters: [Letter], cleared: [Letter], part: [Letter], direction: Direction) {
  require every letter in part {
    timing_of(cleared, letter.without_return()) == timing_of(letters, letter)
  }

  spec bare = part.map(letter => letter.without_return())
  claim identical(timed(cleared, going(bare, direction)), timed(letters, going(part, direction)))
  claim identical(
    dated(bare, direction).map(letter => exact_timing(letter)),
    dated(part, direction).map(letter => exact_timing(letter)),
  )

  if part.size > 0 {
    times_alike(letters, cleared, part[..part.size - 1], direction)
  }
}

// Both lists of timings, in the form that `times_alike` compares.
proof fn times_each(letters: [Letter], direction: Direction) {
  claim identical(timings_of(letters, direction), timed(letters, going(letters, direction)))
  claim identical(
    exact_timings(letters, direction),
    dated(letters, direction).map(letter => exact_timing(letter)).filter_map(timing => timing),
  )
}

// The timings of the letters in `part`, which is some of `letters`.
spec fn timed(letters: [Letter], part: [Letter]) -> [Timing] {
  part.filter_map(it => timing_of(letters, it))
}

// By induction, each letter in `part` that can be timed has one timing, from its own day.
proof fn counts_alike(letters: [Letter], part: [Letter], direction: Direction, day: Int) {
  claim count_since(timed(letters, going(part, direction)), day) == part.count(
    it => it.direction == direction and it.written >= day and can_be_timed(letters, it)
  )

  if part.size > 0 { counts_alike(letters, part[..part.size - 1], direction, day) }
}
