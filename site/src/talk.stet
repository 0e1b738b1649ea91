// The record of what was said at a visit or on a call. It's kept apart from the letters, so that it
// can be withdrawn without touching what they, or other records, show.
import ./calendar { Day }
import ./letter { Letter, Question, QuestionId }

pub type Kind = visit | call

// What was said of one of the family's letters.
pub type Word =
  | had_come
  | came_on(Day)  // The letter has this date too, and keeps it if the record is deleted.
  | had_not_come  // It may still have come later that day.

pub data Mark { letter: Int, word: Word }

// A question that was settled. The answer is empty if it wasn't written down.
pub data Tick { question: QuestionId, answer: Text = "" }

pub data Talk {
  key id: Int,
  kind: Kind,
  day: Day,
  note: Text = "",
  marks: List<Mark> = [],
  ticks: List<Tick> = [],
  told_of: List<Int> = [],  // The letters that they said they had written.
}

pub fn Talk.says_had_come(self, id: Int) -> Bool {
  claim result == any mark in @marks { mark.letter == id and mark.word is :had_come | :came_on(_) }

  @marks.any(mark => mark.letter == id and mark.word != :had_not_come)
}

pub fn Talk.says_had_not_come(self, id: Int) -> Bool {
  claim result == any mark in @marks { mark.letter == id and mark.word is :had_not_come }

  @marks.any(mark => mark.letter == id and mark.word == :had_not_come)
}

pub fn Talk.settles(self, letter: Int, number: Int) -> Bool {
  claim result == any tick in @ticks {
    tick.question.letter == letter and tick.question.number == number
  }

  @ticks.any(tick => tick.question == QuestionId { letter, number })
}

pub fn Talk.tick_for(self, id: QuestionId) -> read Tick? {
  @ticks.first_where(it => it.question == id)
}

// Whether it says anything at all of this letter, or of one of its questions.
pub fn Talk.refers_to(self, id: Int) -> Bool {
  @marks.any(mark => mark.letter == id)
    or @ticks.any(tick => tick.question.letter == id)
    or @told_of.has(id)
}

pub fn is_visit_recorded(talks: [Talk], day: Day) -> Bool {
  claim result == any talk in talks { talk.kind is :visit and talk.day == day }

  talks.any(talk => talk.kind == :visit and talk.day == day)
}

fn is_settled(talks: [Talk], letter: Int, question: Question) -> Bool {
  question.is_settled or talks.any(talk => talk.settles(letter, question.number))
}

// The day of the first record to say that this letter had come.
pub fn first_confirmed(talks: [Talk], id: Int) -> Day? {
  claim every talk in talks {
    if talk.says_had_come(id) { result is some(day) and day <= talk.day }
  }

  claim if result is some(day) {
    any talk in talks { talk.says_had_come(id) and talk.day == day }
  }

  var first: Day? = none
  for talk in talks {
    if talk.says_had_come(id) { first = min(talk.day, first else talk.day) }
  }

  first
}

// Whether a record from after this day says that the letter still hadn't come.
pub spec fn is_denied_after(talks: [Talk], id: Int, day: Int) -> Bool {
  any talk in talks { talk.says_had_not_come(id) and talk.day > day }
}

// The latest record to say that this letter hadn't come.
pub fn last_denial(talks: [Talk], id: Int) -> Talk? {
  claim if result is some(last) { talks.has(last) and last.says_had_not_come(id) }
  claim every talk in talks {
    if talk.says_had_not_come(id) { result is some(last) and talk.day <= last.day }
  }

  talks.filter(talk => talk.says_had_not_come(id)).max_by(talk => talk.day)
}

// Whether "It got there" was pressed on this day, or a record says as much. Only a backup that's
// been edited has a record from before the letter was written.
spec fn is_confirmed_on(talks: [Talk], letter: Letter, day: Int) -> Bool {
  (letter.arrival is :confirmed(pressed) and pressed == day) or any talk in talks {
    talk.says_had_come(letter.id) and day == max(talk.day, letter.written)
  }
}

// The letter as every rule sees it, with what the records say of it.
pub fn as_heard(talks: [Talk], letter: Letter) -> Letter {
  claim identical(letter, Letter { ..result, arrival: letter.arrival, questions: letter.questions })

  // An arrival date is kept. Otherwise the first word that it had come counts, if there's been any.
  claim if letter.arrival is :dated(_) { result.arrival == letter.arrival }
  claim every day: Int {
    if letter.arrival is not :dated(_) and is_confirmed_on(talks, letter, day) {
      result.arrival is :confirmed(first) and first <= day
    }
  }

  claim result.arrival == letter.arrival
    or (result.arrival is :confirmed(day) and is_confirmed_on(talks, letter, day))

  // A question is settled just if it was marked so, or a record ticks it.
  claim result.questions.size == letter.questions.size and every i, asked in letter.questions {
    spec is_ticked = any talk in talks { talk.settles(letter.id, asked.number) }
    result.questions[i] == Question { ..asked, is_settled: asked.is_settled or is_ticked }
  }

  var heard = copy letter
  heard.questions = letter.questions.map(asked => {
    Question { ..asked, is_settled: is_settled(talks, letter.id, asked) }
  })

  day = max(first_confirmed(talks, letter.id) else return heard, letter.written)
  match letter.arrival {
    :dated(_) => {}
    :confirmed(pressed) => heard.arrival = :confirmed(min(pressed, day))
    :unknown | :given_up => heard.arrival = :confirmed(day)
  }

  heard
}

// Whether `after` is `before`, less just what it said of the letter with this id.
pub spec fn drops_letter(before: Talk, after: Talk, id: Int) -> Bool {
  identical(after, Talk {
    ..before,
    marks: after.marks,
    ticks: after.ticks,
    told_of: after.told_of,
  })
    and after.marks == before.marks.filter(mark => mark.letter != id)
    and after.ticks == before.ticks.filter(tick => tick.question.letter != id)
    and after.told_of == before.told_of.filter(told => told != id)
}

pub fn Talk.drop_letter(edit self, id: Int) {
  claim drops_letter(old self, self, id)

  @marks.retain(mark => mark.letter != id)
  @ticks.retain(tick => tick.question.letter != id)
  @told_of.retain(told => told != id)
}

// Whether `after` is `before`, less just its ticks for questions that `revised` no longer asks, and
// an arrival date that it no longer has.
pub spec fn keeps_up_with(before: Talk, after: Talk, revised: Letter) -> Bool {
  identical(after, Talk { ..before, marks: after.marks, ticks: after.ticks })
    and after.ticks == before.ticks.filter(tick => tick.outlasts(revised))
    and after.marks.size == before.marks.size
    and every i, mark in before.marks {
      spec is_corrected =
        mark.letter == revised.id and mark.word is :came_on(day) and revised.arrival != :dated(day)
      after.marks[i] == if is_corrected { Mark { ..mark, word: :had_come } } else { mark }
    }
}

fn Tick.outlasts(self, revised: Letter) -> Bool {
  claim result
    == (@question.letter != revised.id
      or any asked in revised.questions { asked.number == @question.number })

  @question.letter != revised.id or revised.asks(@question.number)
}

pub fn Talk.keep_up_with(edit self, revised: Letter) {
  claim keeps_up_with(old self, self, revised)

  @ticks.retain(tick => tick.outlasts(revised))
  for edit mark in @marks {
    if mark.letter == revised.id and mark.word is :came_on(day) and revised.arrival != :dated(day) {
      mark.word = :had_come
    }
  }
}
