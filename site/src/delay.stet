// Learns how long the mail takes, one direction at a time.
import ./calendar { Day }
import ./letter { Direction, Letter, speaks_of }
import ./receipt { first_acknowledged }

// Mailrooms change, so only the latest letters count.
pub const letters_remembered = 12

// With fewer arrival dates than this, the estimate is rough, and errs on the slow side.
pub const dates_needed = 3

const guessed_usual = 7
const guessed_slow = 14

// How long one letter took. Unless that's exact, it took this long at most.
pub data Timing { written: Day, days: Size, is_exact: Bool }

pub type Basis = guess | rough | learned

// Half of the letters take no more than `usual` days, and nine in ten no more than `slow`.
pub data Delay { usual: Size, slow: Size, basis: Basis, timings: List<Timing> } where usual <= slow

pub data Delays { outward: Delay, homeward: Delay }

pub fn Delays.of(self, direction: Direction) -> read Delay {
  if direction == :outward { @outward } else { @homeward }
}

pub fn learn(letters: [Letter]) -> Delays {
  // A learned figure is a time that some letter really took, going that way.
  claim every direction: Direction {
    spec delay = result.of(direction)
    if delay.basis == :learned {
      some_letter_took(letters, direction, delay.usual)
        and some_letter_took(letters, direction, delay.slow)
    }
  }

  Delays {
    outward: estimate(timings_of(letters, :outward)),
    homeward: estimate(timings_of(letters, :homeward)),
  }
}

spec fn some_letter_took(letters: [Letter], direction: Direction, days: Int) -> Bool {
  any letter in letters {
    letter.direction == direction and letter.arrival is :dated(day) and day - letter.written == days
  }
}

spec fn has_exact(found: [Timing?], days: Int) -> Bool {
  any entry in found {
    entry is some(timing) and timing.is_exact and timing.days == days
  }
}

fn timings_of(letters: [Letter], direction: Direction) -> List<Timing?> {
  claim every days: Int {
    if has_exact(result, days) { some_letter_took(letters, direction, days) }
  }

  letters.filter(letter => letter.direction == direction).map(letter => timing_of(letters, letter))
}

// Being told at a visit that a letter came says too little about when, so that isn't a timing.
fn timing_of(letters: [Letter], letter: Letter) -> Timing? {
  written = letter.written
  if letter.arrival is :dated(day) {
    return Timing { written, days: day - written, is_exact: true }
  }

  acknowledged = try first_acknowledged(letters, letter)
  Timing { written, days: acknowledged - written, is_exact: false }
}

fn estimate(found: [Timing?]) -> Delay {
  claim if result.basis == :learned {
    has_exact(found, result.usual) and has_exact(found, result.slow)
  }

  timings = found.filter_map(timing => timing)
  if timings.is_empty() {
    return Delay { usual: guessed_usual, slow: guessed_slow, basis: :guess, timings: [] }
  }

  recent = timings.sorted_by(timing => timing.written)[max(0, timings.size - letters_remembered)..]
  exact = recent.filter(timing => timing.is_exact)
  prove every timing in exact { timings.has(timing) }
  if exact.size >= dates_needed { return summarize(exact, :learned) }

  rough = summarize(recent, :rough)
  Delay { ..rough, slow: max(rough.slow, guessed_slow) }
}

fn summarize(timings: [Timing], basis: Basis) -> Delay {
  require not timings.is_empty()
  claim any timing in timings { timing.days == result.usual }
  claim any timing in timings { timing.days == result.slow }

  days = timings.map(timing => timing.days).sorted()
  Delay { usual: days[days.size / 2], slow: days[days.size - 1 - days.size / 10], basis, timings }
}

spec fn going(letters: [Letter], direction: Direction) -> [Letter] {
  letters.filter(letter => letter.direction == direction)
}

// Whether `other` has each mention of this letter that `letters` has, from the same day.
spec fn has_mentions_of(letter: Letter, letters: [Letter], other: [Letter]) -> Bool {
  every reply in letters {
    if speaks_of(reply, letter) {
      any twin in other { speaks_of(twin, letter) and twin.written == reply.written }
    }
  }
}

// The two directions are estimated separately. If two logs have the same letters going one way, and
// those were mentioned on the same days, nothing else in them makes a difference to that estimate.
pub proof fn directions_are_separate(letters: [Letter], other: [Letter], direction: Direction) {
  require identical(going(letters, direction), going(other, direction))
  require every letter in going(letters, direction) {
    has_mentions_of(letter, letters, other) and has_mentions_of(letter, other, letters)
  }

  claim learn(other).of(direction) == learn(letters).of(direction)

  prove every letter in going(letters, direction) {
    first_acknowledged(other, letter) == first_acknowledged(letters, letter)
  }

  prove identical(timings_of(other, direction), timings_of(letters, direction))
}

// So however quick or slow the letters going the other way were, and whether or not they arrived at
// all, this direction's estimate stays the same.
pub proof fn other_arrivals_are_ignored(
  letters: [Letter],
  retimed: [Letter],
  direction: Direction,
) {
  require retimed.size == letters.size
  require every i in 0..letters.size {
    identical(retimed[i], Letter { ..letters[i], arrival: retimed[i].arrival })
      and (letters[i].direction != direction or retimed[i].arrival == letters[i].arrival)
  }

  claim learn(retimed).of(direction) == learn(letters).of(direction)

  directions_are_separate(letters, retimed, direction)
}

// And letters going the other way that mention nothing can be added, removed, redated or
// rewritten, anywhere in the log and in any number.
pub proof fn other_letters_are_ignored(letters: [Letter], other: [Letter], direction: Direction) {
  require identical(bearing_on(letters, direction), bearing_on(other, direction))
  claim learn(other).of(direction) == learn(letters).of(direction)

  keeps_direction(letters, direction)
  keeps_direction(other, direction)
  directions_are_separate(letters, other, direction)
}

spec fn bearing_on(letters: [Letter], direction: Direction) -> [Letter] {
  letters.filter(letter => {
    letter.direction == direction or letter.mentions.size > 0 or letter.answers.size > 0
  })
}

proof fn keeps_direction(letters: [Letter], direction: Direction) {
  claim identical(going(bearing_on(letters, direction), direction), going(letters, direction))
}
