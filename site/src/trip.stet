// Where each letter has got to, and which ones may have gone missing.
import ./calendar { Day }
import ./delay { Delays }
import ./letter { Letter, Return, is_read }
import ./receipt { had_by, has_acknowledgment, is_acknowledged }
import ./talk { Talk, is_denied_after, last_denial }

// How long to allow someone to sit down and write back.
const days_to_reply = 7

// Why a letter that nobody has heard of may be missing.
pub type Doubt =
  | overdue                  // It should have come home by now.
  | passed_over(reply: Day)  // A reply that was written well after it was due doesn't mention it.
  | no_word                  // There's been time for a reply to come back, and none has.
  | had_not_come(Talk)       // They said that it hadn't come, when even a slow letter would have.

pub type Status =
  | arrived(Day)
  | had_by(Day)
  | in_the_mail
  | awaiting_word  // It's probably there, but it's too soon to have heard.
  | missing(Doubt)
  | given_up
  | came_back(Return)  // The mailroom sent it back, and that wins over anything else that's said.

// `landing` is the day on which the letter arrived, or else the best guess at it. `not_before`
// is the last day on which it's said not to have come.
pub type Trip {
  pub readonly letter: Letter,
  pub readonly status: Status,
  pub readonly landing: Int,
  pub readonly not_before: Day?,
  pub readonly is_acknowledged: Bool,
}
  // The views and the other rules go by the status, so that always tells of the letter's return.
  claim match @letter.came_back {
    some(back) => @status == :came_back(back)
    none => @status is not :came_back(_)
  }

pub fn Trip.is_said_to_come_after(self, day: Day) -> Bool {
  @not_before is some(said) and said > day
}

pub fn Trip.may_be_lost(self) -> Bool { @status is :missing(_) | :given_up | :came_back(_) }

// Whether it's missing or came back, and "Stop looking" hasn't been pressed for that.
pub fn Trip.is_looked_for(self) -> Bool {
  @status is :missing(_) or (@status is :came_back(back) and not back.is_given_up)
}

// Whether that button has been pressed, and "Keep looking" would take it back.
pub fn Trip.is_given_up(self) -> Bool { @may_be_lost() and not @is_looked_for() }

// A letter that came back can be acknowledged too, and is then never listed as missing.
pub fn Trip.is_on_missing_list(self) -> Bool { @is_looked_for() and not @is_acknowledged }

// Once a letter has come back, it doesn't count that the family had stopped looking before then.
spec fn is_given_up(letter: Letter) -> Bool {
  if letter.came_back is some(back) { back.is_given_up } else { letter.arrival is :given_up }
}

// README.md's rule for the missing list.
pub spec fn may_be_missing(
  letters: [Letter],
  talks: [Talk],
  letter: Letter,
  delays: Delays,
  today: Int,
) -> Bool {
  opaque

  spec age = today - letter.written
  spec is_passed_over = any reply in letters {
    reply.direction == :homeward
      and is_read(reply)
      and reply.written - letter.written > delays.outward.slow
  }

  spec is_denied = is_denied_after(talks, letter.id, letter.written + delays.outward.slow)
  not is_given_up(letter) and not is_acknowledged(letters, letter) and match letter.direction {
    :homeward => age > delays.homeward.slow
    :outward => letter.came_back is not none
      or ((is_passed_over or is_denied) and age > delays.outward.slow)
      or age > delays.outward.slow + 7 + delays.homeward.slow
  }
}

pub fn follow(
  letters: [Letter],
  talks: [Talk],
  letter: Letter,
  delays: Delays,
  today: Day,
) -> Trip {
  claim identical(result.letter, letter)
  claim result.is_acknowledged == is_acknowledged(letters, letter)
  claim (result.status is :arrived(_) | :had_by(_))
    == (is_acknowledged(letters, letter) and letter.came_back is none)
  claim result.is_on_missing_list() == may_be_missing(letters, talks, letter, delays, today)
  claim (result.status is :missing(_)) == (result.is_on_missing_list() and letter.came_back is none)
  claim (result.status is :given_up)
    == (is_given_up(letter) and letter.came_back is none and not is_acknowledged(letters, letter))

  // The buttons go by these. An acknowledgment overrules giving up, unless the letter came back.
  spec is_back = letter.came_back is not none
  claim result.is_given_up()
    == (is_given_up(letter) and (is_back or not is_acknowledged(letters, letter)))
  claim (result.is_looked_for() and not result.is_on_missing_list())
    == (is_back and not is_given_up(letter) and is_acknowledged(letters, letter))

  // Nobody is made to worry about a letter that's no later than a slow one would be.
  claim if result.is_on_missing_list() and letter.came_back is none {
    today > letter.written + delays.of(letter.direction).slow
  }

  // Nor does a letter drop out of sight: if nothing is ever heard of it, it's listed in the end.
  spec round_trip = delays.outward.slow + 7 + delays.homeward.slow
  claim if not is_acknowledged(letters, letter) and not is_given_up(letter) {
    today <= letter.written + round_trip or result.is_on_missing_list()
  }

  // No line is drawn backward in time, and one that has an arrival date ends on it, unless it came
  // back.
  claim result.landing >= letter.written
  claim if letter.arrival is :dated(day) and letter.came_back is none { result.landing == day }

  // One that hadn't come lands after that day, unless it's known to have been there by then.
  claim every talk in talks {
    if talk.says_had_not_come(letter.id) and result.landing <= talk.day {
      result.status is :arrived(day) | :had_by(day) and day == result.landing
    }
  }

  // One that hadn't come isn't called probably there on that day. If it was overdue by then,
  // that record is the reason that's given.
  claim if result.status is :awaiting_word { not is_denied_after(talks, letter.id, today - 1) }
  spec due = letter.written + delays.outward.slow
  claim match result.status {
    :missing(:had_not_come(talk)) =>
      talks.has(talk) and talk.says_had_not_come(letter.id) and talk.day > due
    :missing(:passed_over(_) | :no_word) => not is_denied_after(talks, letter.id, due)
    else => true
  }

  denial = last_denial(talks, letter.id)
  status = status_of(letters, letter, denial, delays, today)
  usual = letter.written + delays.of(letter.direction).usual
  guess = if denial is some(talk) { max(usual, talk.day + 1) } else { usual }
  landing: Int = match status {
    :arrived(day) => day
    :had_by(day) => min(day, guess)
    :in_the_mail => max(guess, today)
    else => guess
  }

  Trip {
    letter,
    status,
    landing,
    not_before: denial?.day,
    is_acknowledged: has_acknowledgment(letters, letter),
  }
}

fn status_of(
  letters: [Letter],
  letter: Letter,
  denial: Talk?,
  delays: Delays,
  today: Day,
) -> Status {
  // A return comes first, since a reply may mention a letter only to say that it was sent back.
  if letter.came_back is some(back) { return :came_back(back) }
  if letter.arrival is :dated(day) { return :arrived(day) }
  if had_by(letters, letter) is some(day) { return :had_by(day) }

  // Even a mention that's dated too early to be true keeps a letter from being listed as missing.
  if letters.any(reply => reply.acknowledges(letter)) { return :had_by(letter.written) }
  if letter.arrival is :given_up { return :given_up }

  // The family sees its own mailbox, but hears of the prison's only from a reply.
  due = letter.written + delays.of(letter.direction).slow
  if letter.direction == :homeward {
    return if today > due { :missing(:overdue) } else { :in_the_mail }
  }

  if today < letter.written + delays.outward.usual { return :in_the_mail }
  if denial is some(talk) {
    if talk.day > due and today > due { return :missing(:had_not_come(talk)) }
    if today <= talk.day { return :in_the_mail }
  }

  if today <= due { return :awaiting_word }
  if latest_news(letters) is some(day) and day > due { return :missing(:passed_over(day)) }
  if today > due + days_to_reply + delays.homeward.slow { return :missing(:no_word) }
  :awaiting_word
}

// The day on which the latest letter that the family has read was written.
fn latest_news(letters: [Letter]) -> Day? {
  claim every letter in letters {
    if letter.direction == :homeward and is_read(letter) {
      result is some(day) and letter.written <= day
    }
  }

  claim if result is some(day) {
    any letter in letters {
      letter.direction == :homeward and is_read(letter) and letter.written == day
    }
  }

  var latest: Day? = none
  for letter in letters {
    if letter.direction == :homeward and not letter.is_awaited() {
      latest = max(letter.written, latest else letter.written)
    }
  }

  latest
}
