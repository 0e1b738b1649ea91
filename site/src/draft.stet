// A letter as it's being filled in. This file has the form's fields, and the parts in draft/ change
// them, check them and save them.
import time { Date }
import unicode
import ./calendar { Day, to_date }
import ./clash { check_records, records_agree }
import ./evidence {
  evidence_is_enough, keeps_evidence, keeps_what_others_say, shows_as_much, spares_others,
}
import ./letter { Arrival, CardFor, Direction, Letter, Question, QuestionId, Return, number_after }
import ./log { Joining, Log, NoSuchLetter, follows_revision, is_joining_of }
import ./order { check_order }
import ./receipt { is_acknowledged }
import ./refusal { Refusal, check_chosen, to_day }
import ./talk { Talk, as_heard }
import ./thread { answers, is_unresolved }

part draft/questions, draft/mentions, draft/awaited, draft/reading, draft/saving

pub data Mention {
  letter: Letter,  // As it was when it was chosen, since its id may have passed to another by now.
  arrived: Date? = none,  // Replies often say this, and that's how the outward delay is learned.
  is_from_tick: Bool = false,  // It's only here because one of the letter's questions is ticked.
}

// What the form has been told of a question that now has these words.
pub data Rewording { number: Int, text: Text, is_same: Bool }

pub data Draft {
  original: Letter? = none,  // The letter that's being corrected, as it was when the form opened.
  direction: Direction,
  written: Date? = none,
  arrived: Date? = none,
  is_in_hand: Bool = false,  // The family has it, even if `arrived` is left blank.
  about: Text = "",
  questions: List<Question> = [],
  next_number: Int = 1,
  rewordings: List<Rewording> = [],
  mentions: List<Mention> = [],
  search: Text = "",  // What has been typed to find a letter to mention.
  answers: List<QuestionId> = [],
  told_of: Date? = none,  // The date of an earlier letter of theirs that this one speaks of.
  card_for: CardFor? = none,
  came_back: Date? = none,
  return_reason: Text = "",
}

pub fn Draft.new(direction: Direction, today: Day) -> Draft {
  claim result.mentions.is_empty()

  var draft = match direction {
    :outward => Draft { direction, written: to_date(today) }
    :homeward => Draft { direction, arrived: to_date(today), is_in_hand: true }
  }

  draft.add_question()
  draft
}

pub fn Draft.of(letter: Letter, log: Log) -> Draft {
  claim every mention in result.mentions { not mention.is_from_tick }

  var draft = Draft {
    original: letter,
    direction: letter.direction,
    written: to_date(letter.written),
    is_in_hand: letter.direction == :homeward and not letter.is_awaited(),
    about: letter.about,
    questions: letter.questions,
    next_number: number_after(letter.questions),
    mentions: Set.of(letter.mentions).filter_map(id => Mention { letter: try log.letter(id) }),
    answers: letter.answers,
    card_for: letter.card_for,
  }

  if letter.arrival is :dated(day) { draft.arrived = to_date(day) }
  if letter.came_back is some(back) {
    (draft.came_back, draft.return_reason) = (to_date(back.day), back.reason)
  }

  if draft.questions.is_empty() { draft.add_question() }
  draft
}

// Whether leaving the form would lose anything. Words in the search box aren't part of the letter,
// and are never saved, so they aren't worth asking about.
pub fn Draft.has_typing_since(self, initial: Draft) -> Bool {
  Draft { ..self, search: "" } != initial
}
