// Reading the form's fields as a letter.
part of draft

spec fn is_entered(field: Date?, day: Int) -> Bool {
  field is some(date) and time.epoch_day(date) == day
}

fn Draft.to_letter(self, log: Log, today: Day) -> Letter {
  // No day is made up, since a reply could be blamed by it. Each is one that was entered, or that
  // the letter had already, or else all that's said is that it's there by today.
  claim if succeeds {
    is_entered(@written, result.written) and match result.arrival {
      :dated(day) => is_entered(@arrived, day)
      :confirmed(day) => @arrived is none and (day == today or @original?.arrival == result.arrival)
      :unknown | :given_up => @arrived is none
    }
  }

  // One of the family's has a return just if a date was entered, which is from its writing to
  // today.
  claim if succeeds and @direction == :outward {
    match result.came_back {
      some(back) => is_entered(@came_back, back.day)
        and result.written <= back.day <= today
        and back.reason == unicode.trim(@return_reason)
      none => @came_back is none
    }
  }

  // With or without a return, one that isn't redated keeps what had been heard of its arrival.
  claim if succeeds and @original is some(opened) and result.written == opened.written {
    @arrived is not none
      or @is_in_hand
      or opened.arrival is :dated(_)
      or result.arrival == opened.arrival
  }

  written = past_day(@written else fail Refusal.no_date, today)
  arrival: Arrival = match (@arrived, @original?.arrival) {
    (some(date), _) => arrival_on(past_day(date, today), written)
    // If it's been redated to after that word came, all that's sure is that it's there by now.
    (none, some(:confirmed(day))) => :confirmed(if day >= written { day } else { today })
    (none, _) if @is_in_hand => :confirmed(today)
    (none, some(:given_up)) => :given_up
    (none, _) => :unknown
  }

  Letter {
    id: 0,
    direction: @direction,
    written,
    arrival,
    about: unicode.trim(@about),
    questions: @questions_to_save(log),
    mentions: @mentions_still_logged(log).map(it => it.letter.id),
    answers: @answers_still_asked(log),
    card_for: @card_for,
    came_back: @return_to_save(written, today),
  }
}

// A letter may have been deleted or undone while the form was open, and what the draft says of it
// goes too.
fn Draft.mentions_still_logged(self, log: Log) -> List<Mention> {
  @mentions.filter(it => log.letter(it.letter.id) is not none)
}

fn Draft.answers_still_asked(self, log: Log) -> List<QuestionId> {
  @answers.filter(answer => log.still_asks(answer))
}

// Correcting a return that has been given up on doesn't put it back on the missing list.
fn Draft.return_to_save(self, written: Day, today: Day) -> Return? {
  if @direction == :homeward { return none }
  day = past_day(try @came_back, today)
  if day < written { fail Refusal.back_before_written }
  is_given_up = @original?.came_back?.is_given_up else false
  Return { day, reason: unicode.trim(@return_reason), is_given_up }
}

fn past_day(date: Date, today: Day) -> Day {
  if date > to_date(today) { fail Refusal.in_the_future }
  to_day(date)
}

fn arrival_on(day: Day, written: Day) -> Arrival {
  if day < written { fail Refusal.arrives_before_written }
  :dated(day)
}
