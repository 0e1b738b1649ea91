// README.md's rules for the delays, as the claims in delay.stet use them. None of this runs.
part of delay

spec fn going(letters: [Letter], direction: Direction) -> [Letter] {
  letters.filter(letter => letter.direction == direction)
}

spec fn dated(letters: [Letter], direction: Direction) -> [Letter] {
  going(letters, direction).filter(letter => letter.arrival is :dated(_))
}

// A letter with an arrival date is left out only for twelve that are as new and have one too, or
// until the delay is learned, for twelve that can be timed at all.
spec fn is_used_if_recent(letters: [Letter], letter: Letter, delay: Delay) -> Bool {
  if letter.arrival is :dated(day) {
    delay.timings.has(Timing {
      written: letter.written,
      days: day - letter.written,
      is_exact: true,
    })
      or if delay.basis == :learned {
        letters_dated_since(letters, letter.direction, letter.written) > 12
      } else {
        letters_timed_since(letters, letter.direction, letter.written) > 12
      }
  } else {
    true
  }
}

spec fn can_be_timed(letters: [Letter], letter: Letter) -> Bool {
  letter.arrival is :dated(_) or any reply in letters {
    is_acknowledgment_of(reply, letter) and reply.written >= letter.written
  }
}

spec fn letters_timed_since(letters: [Letter], direction: Direction, day: Int) -> Int {
  letters.count(it => it.direction == direction and it.written >= day and can_be_timed(letters, it))
}

spec fn letters_dated_since(letters: [Letter], direction: Direction, day: Int) -> Int {
  dated(letters, direction).count(it => it.written >= day)
}

spec fn count_since(timings: [Timing], day: Int) -> Int { timings.count(it => it.written >= day) }

spec fn some_letter_took(letters: [Letter], direction: Direction, days: Int) -> Bool {
  any letter in letters {
    letter.direction == direction and letter.arrival is :dated(day) and day - letter.written == days
  }
}

// A letter is timed to its arrival. Or else, if a reply mentions it, it's timed to the first day by
// which it's known to have come. That's never a round trip, or a time that the log rules out.
spec fn is_timing_of(letters: [Letter], letter: Letter, timing: Timing) -> Bool {
  spec end = letter.written + timing.days
  timing.written == letter.written
    and may_have_arrived_on(letters, letter, end)
    and if letter.arrival is :dated(_) {
      timing.is_exact
    } else {
      not timing.is_exact and any reply in letters {
        is_acknowledgment_of(reply, letter)
          and (reply.written == end or (letter.arrival is :confirmed(by) and by == end))
      }
    }
}

// Whether `days` is the longest of the times, once this many of the slowest have been left out.
spec fn is_longest_without(timings: [Timing], left_out: Int, days: Int) -> Bool {
  timings.count(it => it.days > days) <= left_out < timings.count(it => it.days >= days)
}

// README.md's rule for the two figures. Of two middle times, the median is the slower.
spec fn follows_from_timings(delay: Delay) -> Bool {
  spec timings = delay.timings
  spec stragglers = if timings.size >= 10 { 1 } else { 0 }
  spec is_median = is_longest_without(timings, (timings.size - 1) / 2, delay.usual)
  spec is_slow = is_longest_without(timings, stragglers, delay.slow)
  timings.size <= 12 and match delay.basis {
    :guess => timings.size == 0 and delay.usual == 7 and delay.slow == 14
    :rough => timings.count(it => it.is_exact) < 3
      and is_median
      and delay.slow >= 14
      and (is_slow or (delay.slow == 14 and timings.count(it => it.days > 14) <= stragglers))
    :learned => timings.size >= 3 and timings.all(it => it.is_exact) and is_median and is_slow
  }
}
