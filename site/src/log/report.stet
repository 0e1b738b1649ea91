// Working out what the log means on a given day.
part of log

pub fn Log.report(self, today: Day) -> Report {
  // A letter that any record says had come is never listed as missing.
  claim every trip in result.missing {
    every talk in @talks { not talk.says_had_come(trip.letter.id) }
  }

  claim every thread in result.threads { spares_early_replies(@talks, thread) }

  // So that Report's own claims are about this log, it's of each letter as the records leave it.
  claim result.trips.size == @letters.size and every letter in @letters {
    any trip in result.trips { trip.letter == as_heard(@talks, letter) }
  }

  // Entering or clearing a return changes neither delay.
  claim result.delays == learn(@letters.map(letter => as_heard(@talks, letter).without_return()))

  heard = @letters.map(letter => as_heard(@talks, letter))
  proof returns_are_ignored(heard)
  prove identical(
    heard.map(letter => letter.without_return()),
    @letters.map(letter => as_heard(@talks, letter).without_return()),
  )

  // This step only makes the proof quicker.
  prove every letter in heard {
    every talk in @talks {
      if talk.says_had_come(letter.id) { letter.arrival is :dated(_) | :confirmed(_) }
    }
  }

  Report(heard, @talks, today)
}

// Whether this letter would be on the missing list if it hadn't come back.
fn Log.is_missing_anyway(self, id: Int, today: Day) -> Bool {
  cleared = Log { ..self, letters: @letters.map(letter => letter.without_return()) }
  cleared.report(today).missing.any(trip => trip.letter.id == id)
}
