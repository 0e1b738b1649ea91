// Learns how long the mail takes, one direction at a time. This file has all of the estimate, from
// the top down. Its specs and its proofs are in delay/.
import ./calendar { Day }
import ./letter { Direction, Letter, is_acknowledgment_of }
import ./receipt { first_acknowledged, may_have_arrived_on }

part delay/rules, delay/proofs

// Mailrooms change, so only the latest letters count.
pub const letters_remembered = 12

// With fewer arrival dates than this, the estimate is rough, and errs on the slow side.
pub const dates_needed = 3

const guessed_usual = 7
const guessed_slow = 14

// How long one letter took. Unless that's exact, it took this long at most.
pub data Timing { written: Day, days: Size, is_exact: Bool }

pub type Basis = guess | rough | learned

// Half of the letters take no more than `usual` days, and nine in ten no more than `slow`.
pub data Delay { usual: Size, slow: Size, basis: Basis, timings: List<Timing> } where usual <= slow

pub data Delays { outward: Delay, homeward: Delay }

pub fn Delays.of(self, direction: Direction) -> read Delay {
  if direction == :outward { @outward } else { @homeward }
}

pub fn learn(letters: [Letter]) -> Delays {
  // A learned figure is a time that some letter really took, going that way.
  claim every direction: Direction {
    spec delay = result.of(direction)
    if delay.basis == :learned {
      some_letter_took(letters, direction, delay.usual)
        and some_letter_took(letters, direction, delay.slow)
    }
  }

  // Whatever their basis, the figures follow from the timings that are shown with them, and each of
  // those is of a letter going that way.
  claim every direction: Direction { follows_from_timings(result.of(direction)) }
  claim every direction: Direction {
    every timing in result.of(direction).timings {
      any letter in letters {
        letter.direction == direction and is_timing_of(letters, letter, timing)
      }
    }
  }

  // Three arrival dates are enough, however old they are, and up to twelve are used.
  claim every direction: Direction {
    spec (delay, dates) = (result.of(direction), dated(letters, direction).size)
    if dates >= 3 {
      delay.basis == :learned and delay.timings.size == min(dates, 12)
    } else {
      delay.basis != :learned
    }
  }

  claim every letter in letters {
    is_used_if_recent(letters, letter, result.of(letter.direction))
  }

  // The page only guesses while no letter has an arrival date.
  claim every letter in letters {
    if letter.arrival is :dated(_) { result.of(letter.direction).basis != :guess }
  }

  Delays { outward: estimate(letters, :outward), homeward: estimate(letters, :homeward) }
}

fn estimate(letters: [Letter], direction: Direction) -> Delay {
  claim follows_from_timings(result)
  claim (result.basis == :learned) == (dated(letters, direction).size >= 3)
  claim every letter in letters {
    if letter.direction == direction { is_used_if_recent(letters, letter, result) }
  }

  exact = exact_timings(letters, direction)
  if exact.size >= dates_needed { return summarize(latest(exact), :learned) }
  estimate_cautiously(timings_of(letters, direction))
}

fn estimate_cautiously(timings: [Timing]) -> Delay {
  proved require timings.count(it => it.is_exact) < 3
  claim result.basis != :learned
  claim follows_from_timings(result)
  claim every timing in result.timings { timings.has(timing) }
  claim every timing in timings {
    if timing.is_exact {
      result.timings.has(timing) or count_since(timings, timing.written) > 12
    }
  }

  if timings.is_empty() {
    return Delay { usual: guessed_usual, slow: guessed_slow, basis: :guess, timings: [] }
  }

  recent = latest(timings)
  rough = summarize(recent, :rough)

  // This step only makes the proof quicker.
  prove if rough.slow < 14 {
    recent.count(it => it.days > 14) <= recent.count(it => it.days > rough.slow)
  }

  Delay { ..rough, slow: max(rough.slow, guessed_slow) }
}

fn latest(timings: [Timing]) -> List<Timing> {
  claim result.size == min(timings.size, 12)
  claim every timing in result { timings.has(timing) }
  claim result.count(it => it.is_exact) <= timings.count(it => it.is_exact)
  claim every timing in timings {
    result.has(timing) or count_since(timings, timing.written) > 12
  }

  sorted = timings.sorted_by(timing => timing.written)
  first = max(0, sorted.size - letters_remembered)
  prove every i in 0..first { sorted.count(it => it.written >= sorted[i].written) > 12 } by {
    prove sorted[i..].count(it => it.written >= sorted[i].written) == sorted.size - i
  }

  sorted[first..]
}

fn summarize(timings: [Timing], basis: Basis) -> Delay {
  require not timings.is_empty()
  claim identical(result.timings, timings) and result.basis == basis
  claim any timing in timings { timing.days == result.usual }
  claim any timing in timings { timing.days == result.slow }

  Delay {
    usual: longest_without(timings, (timings.size - 1) / 2),
    slow: longest_without(timings, timings.size / 10),
    basis,
    timings,
  }
}

fn longest_without(timings: [Timing], left_out: Size) -> Size {
  require left_out < timings.size
  claim any timing in timings { timing.days == result }
  claim is_longest_without(timings, left_out, result)

  sorted = timings.sorted_by(timing => timing.days)
  sorted[sorted.size - 1 - left_out].days
}

fn exact_timings(letters: [Letter], direction: Direction) -> List<Timing> {
  claim result.size == dated(letters, direction).size
  claim every timing in result {
    timing.is_exact and any letter in letters {
      letter.direction == direction
        and letter.written == timing.written
        and letter.arrival is :dated(day)
        and day - letter.written == timing.days
    }
  }

  claim every letter in letters {
    if letter.direction == direction and letter.arrival is :dated(day) {
      result.has(Timing { written: letter.written, days: day - letter.written, is_exact: true })
    }
  }

  claim every day: Int {
    count_since(result, day) == letters_dated_since(letters, direction, day)
  }

  letters
    .filter(it => it.direction == direction)
    .filter(it => it.arrival is :dated(_))
    .map(it => exact_timing(it) else panic("it has an arrival date"))
}

fn exact_timing(letter: Letter) -> Timing? {
  :dated(day) = letter.arrival else return none
  Timing { written: letter.written, days: day - letter.written, is_exact: true }
}

// The timings of all the letters going this way that can be timed, exactly or not.
fn timings_of(letters: [Letter], direction: Direction) -> List<Timing> {
  claim result.count(it => it.is_exact)
    == letters.count(letter => letter.direction == direction and letter.arrival is :dated(_))
  claim every timing in result {
    any letter in letters {
      letter.direction == direction and is_timing_of(letters, letter, timing)
    }
  }

  claim every day: Int {
    count_since(result, day) == letters_timed_since(letters, direction, day)
  }

  claim every letter in letters {
    if letter.direction == direction and letter.arrival is :dated(day) {
      result.has(Timing { written: letter.written, days: day - letter.written, is_exact: true })
    }
  }

  prove every day: Int {
    count_since(timed(letters, going(letters, direction)), day)
      == letters_timed_since(letters, direction, day)
  } by {
    counts_alike(letters, letters, direction, day)
  }

  letters.filter(it => it.direction == direction).filter_map(it => timing_of(letters, it))
}

// Being told at a visit that a letter came says too little about when to be a timing by itself, but
// it shortens one that a later reply gives.
fn timing_of(letters: [Letter], letter: Letter) -> Timing? {
  claim (result is not none) == can_be_timed(letters, letter)
  claim (result is some(timing) and timing.is_exact) == (letter.arrival is :dated(_))

  if letter.arrival is :dated(_) { return exact_timing(letter) }

  written = letter.written
  acknowledged = try first_acknowledged(letters, letter)
  end = if letter.arrival is :confirmed(day) { min(day, acknowledged) } else { acknowledged }
  Timing { written, days: end - written, is_exact: false }
}
