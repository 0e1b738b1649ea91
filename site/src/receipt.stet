// What's known for certain about whether, and when, a letter reached its reader. No estimate is
// used here.
import ./calendar { Day }
import ./letter { Letter }

// The day on which the first reply to acknowledge this letter was written. Its writer had the
// letter by then, however long the reply itself then spent in the mail.
pub fn first_acknowledged(letters: [Letter], letter: Letter) -> Day? {
  claim (result is none) == (every reply in letters { not reply.acknowledges(letter) })
  claim if result is some(day) {
    (any reply in letters { reply.acknowledges(letter) and reply.written == day })
      and (every reply in letters {
        if reply.acknowledges(letter) { day <= reply.written }
      })
  }

  var first: Day? = none
  for reply in letters {
    if reply.acknowledges(letter) { first = min(reply.written, first else reply.written) }
  }

  first
}

// The first day by which the letter is known to have arrived, or none if nobody has said that it
// did. An arrival date that the family entered is trusted over anything that contradicts it.
pub fn had_by(letters: [Letter], letter: Letter) -> Day? {
  acknowledged = first_acknowledged(letters, letter)
  match letter.arrival {
    :dated(day) => day
    :confirmed(day) => max(letter.written, min(day, acknowledged else day))
    :unknown | :given_up => max(letter.written, try acknowledged)
  }
}
