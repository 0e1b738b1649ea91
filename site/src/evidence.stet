// What a change to one letter has to leave of the others. These are only for claims.
import ./letter { Letter, QuestionId }
import ./receipt { is_acknowledged }

// A change to one letter does no harm to the rest. Each is still there, and if it was acknowledged
// by anything but that letter, it still is.
pub spec fn spares_others(before: [Letter], after: [Letter], id: Int) -> Bool {
  every letter in before {
    if letter.id != id {
      any later in after {
        later.id == letter.id
          and (is_acknowledged(after, later) or not is_acknowledged(without(before, id), letter))
      }
    }
  }
}

spec fn without(letters: [Letter], id: Int) -> [Letter] {
  letters.filter(letter => letter.id != id)
}

// Whether `later` is the same letter, and shows all that `letter` did of which letters arrived.
pub spec fn shows_as_much(letter: Letter, later: Letter) -> Bool {
  later.id == letter.id
    and later.direction == letter.direction
    and (letter.arrival is :unknown | :given_up or later.arrival is :dated(_) | :confirmed(_))
    and (every id in letter.mentions { later.mentions.has(id) })
    and every answer in letter.answers {
      later.answers.has(answer) or later.mentions.has(answer.letter)
    }
}

// Whether that's so of each letter, apart from one that has been corrected.
pub spec fn keeps_evidence(before: [Letter], after: [Letter], corrected: Int?) -> Bool {
  before.size <= after.size and every i, letter in before {
    after[i].id == letter.id and (corrected == letter.id or shows_as_much(letter, after[i]))
  }
}

// Whether each letter but the one with this id still says all that it did. It may only have lost an
// answer to a question that this one no longer asks.
pub spec fn keeps_what_others_say(before: [Letter], after: [Letter], id: Int) -> Bool {
  before.size <= after.size and every i, letter in before {
    letter.id == id
      or (after[i].written == letter.written
        and after[i].questions == letter.questions
        and after[i].came_back == letter.came_back
        and (every mentioned in letter.mentions { after[i].mentions.has(mentioned) })
        and every answer in letter.answers {
          after[i].answers.has(answer) or (answer.letter == id and not is_asked(after, answer))
        })
  }
}

spec fn is_asked(letters: [Letter], question: QuestionId) -> Bool {
  any letter in letters {
    letter.id == question.letter
      and any asked in letter.questions { asked.number == question.number }
  }
}

pub proof fn evidence_is_enough(before: [Letter], after: [Letter], corrected: Int?) {
  require keeps_evidence(before, after, corrected)
  claim every id: Int {
    if corrected is none or corrected == id { spares_others(before, after, id) }
  }

  claim if corrected is none {
    every i, letter in before {
      if is_acknowledged(before, letter) { is_acknowledged(after, after[i]) }
    }
  }
}
