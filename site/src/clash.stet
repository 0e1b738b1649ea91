// Contradictions between a record and a letter, which both forms refuse.
import ./calendar { Day }
import ./letter { Letter, is_acknowledgment_of }
import ./log { Log }
import ./receipt { first_acknowledged }
import ./talk { Talk, first_confirmed }

pub type Fault = not_yet_written | known_by(Day)

pub data Clash { talk: Talk, letter: Letter, fault: Fault }

// Whether "It got there", a reply or a record says that the letter had come by this day. Its
// arrival date doesn't count.
pub spec fn is_confirmed_or_mentioned_by(
  letters: [Letter],
  talks: [Talk],
  letter: Letter,
  day: Int,
) -> Bool {
  (letter.arrival is :confirmed(by) and by <= day)
    or (any reply in letters {
      is_acknowledgment_of(reply, letter) and letter.written <= reply.written <= day
    })
    or any talk in talks { talk.says_had_come(letter.id) and talk.day <= day }
}

// The first such day. Unlike `had_by`, this doesn't let an arrival date hide word that the letter
// was there sooner.
pub fn first_confirmed_or_mentioned(letters: [Letter], talks: [Talk], letter: Letter) -> Day? {
  claim every day: Int {
    is_confirmed_or_mentioned_by(letters, talks, letter, day)
      == (result is some(first) and first <= day)
  }

  first = sooner(first_acknowledged(letters, letter), first_confirmed(talks, letter.id))
  if letter.arrival is :confirmed(day) { sooner(first, day) } else { first }
}

fn sooner(one: Day?, other: Day?) -> Day? { min(one else return other, other else return one) }

// A record can't speak of a letter written after it, and a letter can't be known to have come
// before a day when it hadn't.
spec fn contradicts(log: Log, talk: Talk, letter: Letter) -> Bool {
  opaque

  spec came_before = (letter.arrival is :dated(day) and day < talk.day)
    or is_confirmed_or_mentioned_by(log.letters, log.talks, letter, talk.day - 1)
  (talk.refers_to(letter.id) and letter.written > talk.day)
    or (talk.says_had_not_come(letter.id) and came_before)
}

pub spec fn records_agree(log: Log) -> Bool {
  opaque

  every talk in log.talks {
    every letter in log.letters { not contradicts(log, talk, letter) }
  }
}

fn find_fault(log: Log, talk: Talk, letter: Letter) -> Fault? {
  claim (result is not none) == contradicts(log, talk, letter)

  if letter.written > talk.day and talk.refers_to(letter.id) { return :not_yet_written }
  if not talk.says_had_not_come(letter.id) { return none }
  if letter.arrival is :dated(day) and day < talk.day { return :known_by(day) }
  first = try first_confirmed_or_mentioned(log.letters, log.talks, letter)
  if first < talk.day { :known_by(first) } else { none }
}

// Refuses a change that causes a contradiction. One that came in a backup is let through, or it
// would block both forms.
pub fn check_records(before: Log, after: Log) {
  claim if records_agree(after) { succeeds }
  claim if records_agree(before) and succeeds { records_agree(after) }

  for talk in after.talks {
    for letter in after.letters {
      fault = find_fault(after, talk, letter) else continue
      if not did_clash(before, talk.id, letter.id) { fail Clash { talk, letter, fault } }
    }
  }
}

fn did_clash(log: Log, talk_id: Int, letter_id: Int) -> Bool {
  claim not (result and records_agree(log))

  log.talk(talk_id) is some(talk)
    and log.letter(letter_id) is some(letter)
    and find_fault(log, talk, letter) is not none
}
