// Putting the letter in the log.
part of draft

// The log as `enter` leaves it, and the letter's id, or none if that refuses.
spec fn Draft.entered(self, log: Log, today: Day) -> (Log, Int)? {
  var next = copy log
  id = @enter(edit next, today) catch _ { return none }
  (next, id)
}

// Enters the letter, and joins it to another if it turns out to be that one, its twin. Returns its
// id.
pub fn Draft.save(self, edit log: Log, today: Day) -> Int {
  claim if fails { identical(log, old log) }
  claim if records_agree(old log) { records_agree(log) }

  // A mention that has been typed is never dropped for not having been chosen.
  claim if succeeds { unicode.trim(@search).is_empty() }

  // All that `enter` claims holds of a save. If there's a twin, one join follows it.
  claim if succeeds {
    @entered(old log, today) is some((entered, edited)) and match @letter_to_join(old log) {
      none => identical(log, entered) and result == edited
      some(twin) => log.letters.size == entered.letters.size - 1
        and Joining {
          before: entered.letters,
          after: log.letters,
          edited,
          twin: twin.id,
          joined: result,
        }.loses_nothing()
        and entered.letter(edited) is some(one)
        and entered.letter(twin.id) is some(other)
        and any joined in log.letters { joined.id == result and is_joining_of(one, other, joined) }
    }
  }

  if not unicode.trim(@search).is_empty() { fail Refusal.mention_not_chosen }
  var next = copy log
  var id = @enter(edit next, today)
  if @letter_to_join(log) is some(twin) {
    // These steps only make the proof quicker.
    prove next.letter(id) is some(edited) and edited.direction == :homeward
    prove next.letter(twin.id) is some(other) and other.direction == :homeward
    id = next.join(id, twin.id)
    check_order(next.letters, [id])
  }

  check_records(log, next)
  log = next
  id
}

// Puts the letter in the log, along with what it says of other letters. Returns its id.
fn Draft.enter(self, edit log: Log, today: Day) -> Int {
  claim if fails { identical(log, old log) }

  // Correcting a letter spares the others, and logging a new one takes no acknowledgment away.
  claim if succeeds { spares_others(old log.letters, log.letters, result) }
  claim if succeeds { keeps_what_others_say(old log.letters, log.letters, result) }
  claim if succeeds { keeps_evidence(old log.letters, log.letters, @original?.id) }
  claim if succeeds and @original is some(corrected) { result == corrected.id }
  claim if @original is none {
    every i, letter in old log.letters {
      if is_acknowledged(old log.letters, letter) {
        log.letters[i].id == letter.id and is_acknowledged(log.letters, log.letters[i])
      }
    }
  }

  // The letter is in the log, and mentions each one that the form did, unless that has gone.
  claim if succeeds {
    any letter in log.letters {
      letter.id == result and letter.direction == @direction and every mention in @mentions {
        letter.mentions.has(mention.letter.id)
          or every known in old log.letters { known.id != mention.letter.id }
      }
    }
  }

  // What it says of other letters is said of the very ones that were chosen, as they were then.
  claim if succeeds {
    every mention in @mentions {
      every known in old log.letters { known.id != mention.letter.id or known == mention.letter }
    }
  }

  // No question is closed by what was said of another.
  claim if succeeds and @original is not none {
    any letter in log.letters {
      letter.id == result and every asked in letter.questions {
        @has_earned_number(old log.letters, old log.talks, asked)
      }
    }
  }

  // An earlier letter that it speaks of is in the log too, so that it's watched for.
  claim if succeeds and @told_of is not none {
    any earlier in log.letters { earlier.id != result and @is_earlier_letter(earlier) }
  }

  @check_unchanged(log)
  var next = copy log
  var letter = @to_letter(log, today)
  @note_earlier_letter(edit next, edit letter, today)

  // This step only makes the proof quicker.
  prove every mention in @mentions {
    letter.mentions.has(mention.letter.id)
      or every known in log.letters { known.id != mention.letter.id }
  }

  id = @put(edit next, letter)
  changed = [id] + note_arrivals(edit next, @mentions_still_logged(log), today)
  check_order(next.letters, changed)

  // No acknowledgment is lost, since each other letter still shows all that it did.
  prove keeps_evidence(log.letters, next.letters, @original?.id)
  proof evidence_is_enough(log.letters, next.letters, @original?.id)
  log = next
  id
}

// Saving over another tab's change could erase the word that a letter had arrived.
fn Draft.check_unchanged(self, log: Log) {
  if @original is some(opened) {
    current = log.letter(opened.id) else fail NoSuchLetter {}
    if current != opened { fail Refusal.changed_meanwhile }
  }

  for mention in @mentions { check_chosen(log, mention.letter) }
}

// Puts the letter in place of the one that it corrects or fills in, or else adds it.
fn Draft.put(self, edit log: Log, letter: Letter) -> Int {
  proved require letter.direction == @direction
  claim keeps_evidence(old log.letters, log.letters, @original?.id)
  claim if succeeds { keeps_what_others_say(old log.letters, log.letters, result) }
  claim if succeeds {
    (@original is none or @original?.id == result) and any saved in log.letters {
      saved.id == result
        and saved.direction == letter.direction
        and (@original is none or identical(saved.questions, letter.questions))
        and every id in letter.mentions { saved.mentions.has(id) }
    }
  }

  claim if succeeds {
    every known in old log.letters {
      known.id != result or known.id == @original?.id or is_entered(@written, known.written)
    }
  }

  if @original is some(opened) {
    // allow(slow-guard): It checks the numbers of one letter's few questions.
    log.revise(Letter { ..letter, id: opened.id })
    proof revising_keeps_others(old log.letters, log.letters, Letter { ..letter, id: opened.id })
    return opened.id
  }

  awaited = copy @letter_to_fill_in(log) else return log.add(letter)
  filled_in = fill_in(awaited, letter)

  // Filling in loses nothing that the awaited letter showed of the others.
  prove every known in log.letters {
    if known.id == filled_in.id { shows_as_much(known, filled_in) }
  }

  log.revise(filled_in)
  proof revising_keeps_others(old log.letters, log.letters, filled_in)
  filled_in.id
}

// This only makes the proof of `put` quicker.
proof fn revising_keeps_others(before: [Letter], after: [Letter], revised: Letter) {
  require after.size == before.size and every i, letter in before {
    if letter.id == revised.id {
      identical(after[i], revised)
    } else {
      follows_revision(letter, after[i], revised)
    }
  }

  claim keeps_what_others_say(before, after, revised.id)
}

spec fn only_dates_arrivals(before: [Letter], after: [Letter]) -> Bool {
  after.size == before.size and every i, letter in before {
    identical(after[i], Letter { ..letter, arrival: after[i].arrival })
      and (after[i].arrival == letter.arrival or after[i].arrival is :dated(_))
  }
}

// Notes the days on which the mentioned letters are said to have come, and returns their ids.
fn note_arrivals(edit log: Log, mentions: [Mention], today: Day) -> List<Int> {
  claim only_dates_arrivals(old log.letters, log.letters)

  var ids = List<Int>()
  for mention in mentions {
    day = past_day(mention.arrived else continue, today)
    if day < (log.letter(mention.letter.id)?.written else continue) {
      fail Refusal.arrives_before_written
    }

    log.date_arrival(mention.letter.id, day)
    ids.push(mention.letter.id)
  }

  ids
}
