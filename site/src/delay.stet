// Learns how long the mail takes, one direction at a time.
import ./calendar { Day }
import ./letter { Direction, Letter, is_acknowledgment_of }
import ./receipt { first_acknowledged, may_have_arrived_on }

// Mailrooms change, so only the latest letters count.
pub const letters_remembered = 12

// With fewer arrival dates than this, the estimate is rough, and errs on the slow side.
pub const dates_needed = 3

const guessed_usual = 7
const guessed_slow = 14

// How long one letter took. Unless that's exact, it took this long at most.
pub data Timing { written: Day, days: Size, is_exact: Bool }

pub type Basis = guess | rough | learned

// Half of the letters take no more than `usual` days, and nine in ten no more than `slow`.
pub data Delay { usual: Size, slow: Size, basis: Basis, timings: List<Timing> } where usual <= slow

pub data Delays { outward: Delay, homeward: Delay }

pub fn Delays.of(self, direction: Direction) -> read Delay {
  if direction == :outward { @outward } else { @homeward }
}

pub fn learn(letters: [Letter]) -> Delays {
  // A learned figure is a time that some letter really took, going that way.
  claim every direction: Direction {
    spec delay = result.of(direction)
    if delay.basis == :learned {
      some_letter_took(letters, direction, delay.usual)
        and some_letter_took(letters, direction, delay.slow)
    }
  }

  // Whatever their basis, the figures follow from the timings that are shown with them, and each of
  // those is of a letter going that way.
  claim every direction: Direction { follows_from_timings(result.of(direction)) }
  claim every direction: Direction {
    every timing in result.of(direction).timings {
      any letter in letters {
        letter.direction == direction and is_timing_of(letters, letter, timing)
      }
    }
  }

  // Three arrival dates are enough, however old they are, and up to twelve are used.
  claim every direction: Direction {
    spec (delay, dates) = (result.of(direction), dated(letters, direction).size)
    if dates >= 3 {
      delay.basis == :learned and delay.timings.size == min(dates, 12)
    } else {
      delay.basis != :learned
    }
  }

  claim every letter in letters {
    is_used_if_recent(letters, letter, result.of(letter.direction))
  }

  // The page only guesses while no letter has an arrival date.
  claim every letter in letters {
    if letter.arrival is :dated(_) { result.of(letter.direction).basis != :guess }
  }

  Delays { outward: estimate(letters, :outward), homeward: estimate(letters, :homeward) }
}

spec fn dated(letters: [Letter], direction: Direction) -> [Letter] {
  going(letters, direction).filter(letter => letter.arrival is :dated(_))
}

// A letter with an arrival date is left out only for twelve that are as new and have one too, or
// until the delay is learned, for twelve that can be timed at all.
spec fn is_used_if_recent(letters: [Letter], letter: Letter, delay: Delay) -> Bool {
  if letter.arrival is :dated(day) {
    delay.timings.has(Timing {
      written: letter.written,
      days: day - letter.written,
      is_exact: true,
    })
      or if delay.basis == :learned {
        letters_dated_since(letters, letter.direction, letter.written) > 12
      } else {
        letters_timed_since(letters, letter.direction, letter.written) > 12
      }
  } else {
    true
  }
}

spec fn can_be_timed(letters: [Letter], letter: Letter) -> Bool {
  letter.arrival is :dated(_) or any reply in letters {
    is_acknowledgment_of(reply, letter) and reply.written >= letter.written
  }
}

spec fn letters_timed_since(letters: [Letter], direction: Direction, day: Int) -> Int {
  letters.count(it => it.direction == direction and it.written >= day and can_be_timed(letters, it))
}

spec fn letters_dated_since(letters: [Letter], direction: Direction, day: Int) -> Int {
  dated(letters, direction).count(it => it.written >= day)
}

spec fn count_since(timings: [Timing], day: Int) -> Int { timings.count(it => it.written >= day) }

spec fn some_letter_took(letters: [Letter], direction: Direction, days: Int) -> Bool {
  any letter in letters {
    letter.direction == direction and letter.arrival is :dated(day) and day - letter.written == days
  }
}

// A letter is timed to its arrival. Or else, if a reply mentions it, it's timed to the first day by
// which it's known to have come. That's never a round trip, or a time that the log rules out.
spec fn is_timing_of(letters: [Letter], letter: Letter, timing: Timing) -> Bool {
  spec end = letter.written + timing.days
  timing.written == letter.written
    and may_have_arrived_on(letters, letter, end)
    and if letter.arrival is :dated(_) {
      timing.is_exact
    } else {
      not timing.is_exact and any reply in letters {
        is_acknowledgment_of(reply, letter)
          and (reply.written == end or (letter.arrival is :confirmed(by) and by == end))
      }
    }
}

// Whether `days` is the longest of the times, once this many of the slowest have been left out.
spec fn is_longest_without(timings: [Timing], left_out: Int, days: Int) -> Bool {
  timings.count(it => it.days > days) <= left_out < timings.count(it => it.days >= days)
}

// README.md's rule for the two figures. Of two middle times, the median is the slower.
spec fn follows_from_timings(delay: Delay) -> Bool {
  spec timings = delay.timings
  spec stragglers = if timings.size >= 10 { 1 } else { 0 }
  spec is_median = is_longest_without(timings, (timings.size - 1) / 2, delay.usual)
  spec is_slow = is_longest_without(timings, stragglers, delay.slow)
  timings.size <= 12 and match delay.basis {
    :guess => timings.size == 0 and delay.usual == 7 and delay.slow == 14
    :rough => timings.count(it => it.is_exact) < 3
      and is_median
      and delay.slow >= 14
      and (is_slow or (delay.slow == 14 and timings.count(it => it.days > 14) <= stragglers))
    :learned => timings.size >= 3 and timings.all(it => it.is_exact) and is_median and is_slow
  }
}

fn estimate(letters: [Letter], direction: Direction) -> Delay {
  claim follows_from_timings(result)
  claim (result.basis == :learned) == (dated(letters, direction).size >= 3)
  claim every letter in letters {
    if letter.direction == direction { is_used_if_recent(letters, letter, result) }
  }

  exact = exact_timings(letters, direction)
  if exact.size >= dates_needed { return summarize(latest(exact), :learned) }
  estimate_cautiously(timings_of(letters, direction))
}

fn exact_timings(letters: [Letter], direction: Direction) -> List<Timing> {
  claim result.size == dated(letters, direction).size
  claim every timing in result {
    timing.is_exact and any letter in letters {
      letter.direction == direction
        and letter.written == timing.written
        and letter.arrival is :dated(day)
        and day - letter.written == timing.days
    }
  }

  claim every letter in letters {
    if letter.direction == direction and letter.arrival is :dated(day) {
      result.has(Timing { written: letter.written, days: day - letter.written, is_exact: true })
    }
  }

  claim every day: Int {
    count_since(result, day) == letters_dated_since(letters, direction, day)
  }

  letters
    .filter(it => it.direction == direction)
    .filter(it => it.arrival is :dated(_))
    .map(it => exact_timing(it) else panic("it has an arrival date"))
}

fn exact_timing(letter: Letter) -> Timing? {
  :dated(day) = letter.arrival else return none
  Timing { written: letter.written, days: day - letter.written, is_exact: true }
}

fn timings_of(letters: [Letter], direction: Direction) -> List<Timing> {
  claim result.count(it => it.is_exact)
    == letters.count(letter => letter.direction == direction and letter.arrival is :dated(_))
  claim every timing in result {
    any letter in letters {
      letter.direction == direction and is_timing_of(letters, letter, timing)
    }
  }

  claim every day: Int {
    count_since(result, day) == letters_timed_since(letters, direction, day)
  }

  claim every letter in letters {
    if letter.direction == direction and letter.arrival is :dated(day) {
      result.has(Timing { written: letter.written, days: day - letter.written, is_exact: true })
    }
  }

  prove every day: Int {
    count_since(timed(letters, going(letters, direction)), day)
      == letters_timed_since(letters, direction, day)
  } by {
    counts_alike(letters, letters, direction, day)
  }

  letters.filter(it => it.direction == direction).filter_map(it => timing_of(letters, it))
}

spec fn timed(letters: [Letter], part: [Letter]) -> [Timing] {
  part.filter_map(it => timing_of(letters, it))
}

// By induction, each letter in `part` that can be timed has one timing, from its own day.
proof fn counts_alike(letters: [Letter], part: [Letter], direction: Direction, day: Int) {
  claim count_since(timed(letters, going(part, direction)), day) == part.count(
    it => it.direction == direction and it.written >= day and can_be_timed(letters, it)
  )

  if part.size > 0 { counts_alike(letters, part[..part.size - 1], direction, day) }
}

// Being told at a visit that a letter came says too little about when to be a timing by itself, but
// it shortens one that a later reply gives.
fn timing_of(letters: [Letter], letter: Letter) -> Timing? {
  claim (result is not none) == can_be_timed(letters, letter)
  claim (result is some(timing) and timing.is_exact) == (letter.arrival is :dated(_))

  if letter.arrival is :dated(_) { return exact_timing(letter) }

  written = letter.written
  acknowledged = try first_acknowledged(letters, letter)
  end = if letter.arrival is :confirmed(day) { min(day, acknowledged) } else { acknowledged }
  Timing { written, days: end - written, is_exact: false }
}

fn estimate_cautiously(timings: [Timing]) -> Delay {
  proved require timings.count(it => it.is_exact) < 3
  claim result.basis != :learned
  claim follows_from_timings(result)
  claim every timing in result.timings { timings.has(timing) }
  claim every timing in timings {
    if timing.is_exact {
      result.timings.has(timing) or count_since(timings, timing.written) > 12
    }
  }

  if timings.is_empty() {
    return Delay { usual: guessed_usual, slow: guessed_slow, basis: :guess, timings: [] }
  }

  recent = latest(timings)
  rough = summarize(recent, :rough)

  // This step only makes the proof quicker.
  prove if rough.slow < 14 {
    recent.count(it => it.days > 14) <= recent.count(it => it.days > rough.slow)
  }

  Delay { ..rough, slow: max(rough.slow, guessed_slow) }
}

fn latest(timings: [Timing]) -> List<Timing> {
  claim result.size == min(timings.size, 12)
  claim every timing in result { timings.has(timing) }
  claim result.count(it => it.is_exact) <= timings.count(it => it.is_exact)
  claim every timing in timings {
    result.has(timing) or count_since(timings, timing.written) > 12
  }

  sorted = timings.sorted_by(timing => timing.written)
  first = max(0, sorted.size - letters_remembered)
  prove every i in 0..first { sorted.count(it => it.written >= sorted[i].written) > 12 } by {
    prove sorted[i..].count(it => it.written >= sorted[i].written) == sorted.size - i
  }

  sorted[first..]
}

fn summarize(timings: [Timing], basis: Basis) -> Delay {
  require not timings.is_empty()
  claim identical(result.timings, timings) and result.basis == basis
  claim any timing in timings { timing.days == result.usual }
  claim any timing in timings { timing.days == result.slow }

  Delay {
    usual: longest_without(timings, (timings.size - 1) / 2),
    slow: longest_without(timings, timings.size / 10),
    basis,
    timings,
  }
}

fn longest_without(timings: [Timing], left_out: Size) -> Size {
  require left_out < timings.size
  claim any timing in timings { timing.days == result }
  claim is_longest_without(timings, left_out, result)

  sorted = timings.sorted_by(timing => timing.days)
  sorted[sorted.size - 1 - left_out].days
}

// A letter with no arrival date never changes a learned delay, and nor does a mention. Any number
// of them can be added, removed or changed.
pub proof fn undated_letters_are_ignored(letters: [Letter], other: [Letter], direction: Direction) {
  require learn(letters).of(direction).basis == :learned
  require identical(dated(letters, direction), dated(other, direction))
  claim learn(other).of(direction) == learn(letters).of(direction)

  // This step only makes the proof quicker.
  prove identical(exact_timings(other, direction), exact_timings(letters, direction))
}

spec fn going(letters: [Letter], direction: Direction) -> [Letter] {
  letters.filter(letter => letter.direction == direction)
}

// Whether `other` has each mention of this letter that `letters` has, from the same day.
spec fn has_mentions_of(letter: Letter, letters: [Letter], other: [Letter]) -> Bool {
  every reply in letters {
    if is_acknowledgment_of(reply, letter) {
      any twin in other {
        is_acknowledgment_of(twin, letter) and twin.written == reply.written
      }
    }
  }
}

// The two directions are estimated separately. If two logs have the same letters going one way, and
// those were mentioned on the same days, nothing else in them makes a difference to that estimate.
pub proof fn directions_are_separate(letters: [Letter], other: [Letter], direction: Direction) {
  require identical(going(letters, direction), going(other, direction))
  require every letter in going(letters, direction) {
    has_mentions_of(letter, letters, other) and has_mentions_of(letter, other, letters)
  }

  claim learn(other).of(direction) == learn(letters).of(direction)

  prove every letter in going(letters, direction) {
    first_acknowledged(other, letter) == first_acknowledged(letters, letter)
  }

  prove every letter in going(letters, direction) {
    timing_of(other, letter) == timing_of(letters, letter)
  }

  times_same(letters, other, going(letters, direction))
  prove identical(timings_of(other, direction), timings_of(letters, direction))
  prove identical(exact_timings(other, direction), exact_timings(letters, direction))
}

// By induction, letters that each have the same timing in two logs give the same list of them.
proof fn times_same(letters: [Letter], other: [Letter], part: [Letter]) {
  require every letter in part { timing_of(other, letter) == timing_of(letters, letter) }
  claim identical(timed(other, part), timed(letters, part))

  if part.size > 0 { times_same(letters, other, part[..part.size - 1]) }
}

// So however quick or slow the letters going the other way were, and whether or not they arrived at
// all, this direction's estimate stays the same.
pub proof fn other_arrivals_are_ignored(
  letters: [Letter],
  retimed: [Letter],
  direction: Direction,
) {
  require retimed.size == letters.size
  require every i in 0..letters.size {
    identical(retimed[i], Letter { ..letters[i], arrival: retimed[i].arrival })
      and (letters[i].direction != direction or retimed[i].arrival == letters[i].arrival)
  }

  claim learn(retimed).of(direction) == learn(letters).of(direction)

  directions_are_separate(letters, retimed, direction)
}

// And letters going the other way that mention nothing can be added, removed, redated or
// rewritten, anywhere in the log and in any number.
pub proof fn other_letters_are_ignored(letters: [Letter], other: [Letter], direction: Direction) {
  require identical(bearing_on(letters, direction), bearing_on(other, direction))
  claim learn(other).of(direction) == learn(letters).of(direction)

  // In each log, the letters going this way are all among those that bear on it.
  keeps_direction(letters, direction)
  keeps_direction(other, direction)
  directions_are_separate(letters, other, direction)
}

spec fn bearing_on(letters: [Letter], direction: Direction) -> [Letter] {
  letters.filter(letter => {
    letter.direction == direction or letter.mentions.size > 0 or letter.answers.size > 0
  })
}

proof fn keeps_direction(letters: [Letter], direction: Direction) {
  claim identical(going(bearing_on(letters, direction), direction), going(letters, direction))
}

// Entering, changing or clearing any number of returns changes neither delay, since both are what
// they would be with none.
pub proof fn returns_are_ignored(letters: [Letter]) {
  spec cleared = letters.map(letter => letter.without_return())
  claim learn(cleared) == learn(letters)

  prove every letter in letters {
    first_acknowledged(cleared, letter.without_return()) == first_acknowledged(letters, letter)
  }

  prove every letter in letters {
    timing_of(cleared, letter.without_return()) == timing_of(letters, letter)
  }

  prove every direction: Direction {
    identical(timings_of(cleared, direction), timings_of(letters, direction))
      and identical(exact_timings(cleared, direction), exact_timings(letters, direction))
  } by {
    times_alike(letters, cleared, letters, direction)
    times_each(cleared, direction)
    times_each(letters, direction)
  }

  prove every direction: Direction { estimate(cleared, direction) == estimate(letters, direction) }
}

// By induction, the letters in `part` have the same timings with and without their returns.
proof fn times_alike(letters: [Letter], cleared: [Letter], part: [Letter], direction: Direction) {
  require every letter in part {
    timing_of(cleared, letter.without_return()) == timing_of(letters, letter)
  }

  spec bare = part.map(letter => letter.without_return())
  claim identical(timed(cleared, going(bare, direction)), timed(letters, going(part, direction)))
  claim identical(
    dated(bare, direction).map(letter => exact_timing(letter)),
    dated(part, direction).map(letter => exact_timing(letter)),
  )

  if part.size > 0 {
    times_alike(letters, cleared, part[..part.size - 1], direction)
  }
}

// Both lists of timings, in the form that `times_alike` compares.
proof fn times_each(letters: [Letter], direction: Direction) {
  claim identical(timings_of(letters, direction), timed(letters, going(letters, direction)))
  claim identical(
    exact_timings(letters, direction),
    dated(letters, direction).map(letter => exact_timing(letter)).filter_map(timing => timing),
  )
}
