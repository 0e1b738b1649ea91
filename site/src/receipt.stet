// What's known for certain about whether, and when, a letter reached its reader. No estimate is
// used here.
import ./calendar { Day }
import ./letter { Letter, is_acknowledgment_of }

// The brief's word, spelled out apart from the code that it judges: someone has said that the
// letter arrived, or a letter going the other way mentions it or answers one of its questions.
pub spec fn is_acknowledged(letters: [Letter], letter: Letter) -> Bool {
  letter.arrival is :dated(_) | :confirmed(_) or any reply in letters {
    reply.direction != letter.direction
      and (reply.mentions.has(letter.id)
        or any answer in reply.answers { answer.letter == letter.id })
  }
}

// The code's own test of that.
pub fn has_acknowledgment(letters: [Letter], letter: Letter) -> Bool {
  letter.arrival is :dated(_) | :confirmed(_) or letters.any(reply => reply.acknowledges(letter))
}

// A reply that's dated before the letter was written says that it arrived, but nothing of when.
spec fn dates_arrival(reply: Letter, letter: Letter) -> Bool {
  is_acknowledgment_of(reply, letter) and reply.written >= letter.written
}

// The day on which the first reply to acknowledge this letter was written. Its writer had the
// letter by then, however long the reply itself then spent in the mail.
pub fn first_acknowledged(letters: [Letter], letter: Letter) -> Day? {
  claim (result is none) == (every reply in letters { not dates_arrival(reply, letter) })
  claim if result is some(day) {
    (any reply in letters { dates_arrival(reply, letter) and reply.written == day })
      and (every reply in letters {
        if dates_arrival(reply, letter) { day <= reply.written }
      })
  }

  var first: Day? = none
  for reply in letters {
    if reply.written >= letter.written and reply.acknowledges(letter) {
      first = min(reply.written, first else reply.written)
    }
  }

  first
}

// The first day by which the letter is known to have arrived, or none if nothing shows one. An
// arrival date that the family entered is trusted over anything that contradicts it.
pub fn had_by(letters: [Letter], letter: Letter) -> Day? {
  acknowledged = first_acknowledged(letters, letter)
  match letter.arrival {
    :dated(day) => day
    :confirmed(day) => min(day, acknowledged else day)
    :unknown | :given_up => acknowledged
  }
}

// Whether all that the log says allows the letter to have arrived on this day. If nobody has said
// that it arrived, that's any day from its writing on. A mention from before then is misdated.
pub spec fn may_have_arrived_on(letters: [Letter], letter: Letter, day: Int) -> Bool {
  spec is_before_replies = every reply in letters {
    if is_acknowledgment_of(reply, letter) and reply.written >= letter.written {
      day <= reply.written
    }
  }

  day >= letter.written and match letter.arrival {
    :dated(known) => day == known
    :confirmed(by) => day <= by and is_before_replies
    :unknown | :given_up => is_before_replies
  }
}

// However the log's dates contradict each other, they allow some day, so `is_fair_to_blame` always
// has something to judge by.
pub proof fn some_day_is_allowed(letters: [Letter], letter: Letter) {
  spec first = if letter.arrival is :dated(day) { day } else { letter.written }
  claim may_have_arrived_on(letters, letter, first)
}
