// The letters of theirs that the family has heard of, but hasn't had. An awaited letter can become
// one with another in two ways:
//
// - A new letter of its date fills it in. A question that both ask is kept once, since nothing can
//   refer to the new letter's questions yet.
// - An edit that gives two logged letters one date joins them (see `Join`). A question that both
//   ask is kept twice, since each may have its own answers and its own mark.
part of draft

spec fn Draft.is_earlier_letter(self, letter: Letter) -> Bool {
  letter.direction == :homeward
    and letter.id != @original?.id
    and is_entered(@told_of, letter.written)
    and not is_entered(@written, letter.written)
}

// Has `later` mention the earlier letter that it speaks of, which is awaited if the log lacks it.
// The letter that's being corrected doesn't count, though the log may still give it that date.
fn Draft.note_earlier_letter(self, edit log: Log, edit later: Letter, today: Day) {
  proved require @original is none or any known in log.letters { known.id == @original?.id }
  claim if succeeds and @told_of is not none {
    any earlier in log.letters {
      earlier.id != @original?.id
        and earlier.direction == :homeward
        and is_entered(@told_of, earlier.written)
        and earlier.written < later.written
    }
  }

  written = past_day(@told_of else return, today)
  if written >= later.written { fail Refusal.told_of_later_letter }
  id = log.find_or_await(written, apart_from: @original?.id)
  if not later.mentions.has(id) { later.mentions.push(id) }
}

// The awaited letter that this new one turns out to be.
pub fn Draft.letter_to_fill_in(self, log: Log) -> read Letter? {
  if @original is not none or @direction == :outward { return none }
  log.letters.first_where(it => it.is_awaited() and to_date(it.written) == @written)
}

// The form for a new letter doesn't show what had been heard of the awaited one, so that's kept.
// Unlike a join, this keeps a repeated question once.
fn fill_in(awaited: Letter, letter: Letter) -> Letter {
  claim every id in awaited.mentions { result.mentions.has(id) }
  claim every id in letter.mentions { result.mentions.has(id) }
  claim every answer in awaited.answers { result.answers.has(answer) }

  var questions = copy awaited.questions
  for asked in letter.questions {
    if awaited.questions.any(it => it.text == asked.text) { continue }
    questions.push(Question { ..asked, number: number_after(questions) })
  }

  Letter {
    ..letter,
    id: awaited.id,
    about: if letter.about.is_empty() { awaited.about } else { letter.about },
    questions,
    mentions: awaited.mentions + letter.mentions.filter(id => not awaited.mentions.has(id)),
    answers: awaited.answers + letter.answers.filter(answer => not awaited.answers.has(answer)),
  }
}

// README.md's rule for joining, with the edited letter as the form now has it.
spec fn Draft.may_join(self, other: Letter) -> Bool {
  @original is some(opened)
    and opened.id != other.id
    and @direction == :homeward
    and other.direction == :homeward
    and is_entered(@written, other.written)
    and opened.written != other.written
    and (other.arrival is :unknown | :given_up or (@arrived is none and not @is_in_hand))
    and not other.mentions.has(opened.id)
    and every mention in @mentions { mention.letter.id != other.id }
}

// The letter of theirs that this one turns out to be, now that its date has been corrected.
pub fn Draft.letter_to_join(self, log: Log) -> Letter? {
  claim if result is some(twin) { log.letters.has(twin) and @may_join(twin) }
  claim every other in log.letters {
    if @may_join(other) { result is some(twin) and twin.id <= other.id }
  }

  opened = try @original
  if @direction == :outward or to_date(opened.written) == @written { return none }
  has_come = @is_in_hand or @arrived is not none
  log.letters.first_where(other => {
    other.id != opened.id
      and other.direction == :homeward
      and to_date(other.written) == @written
      and (other.is_awaited() or not has_come)
      and not @does_mention(other.id)
      and not other.mentions.has(opened.id)
  })
}
