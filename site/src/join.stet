// Two entries in the log that turn out to be one letter. One is kept, and takes over from the
// other.
import ./letter { Letter, Question, QuestionId, number_after, is_acknowledgment_of }
import ./receipt { is_acknowledged }
import ./talk { Talk, Tick }
import ./thread { is_answer }

// The questions that are taken over are numbered from `first_number`.
pub type Join { pub readonly kept: Letter, pub readonly gone: Letter, first_number: Int }
  claim every question in @kept.questions { question.number < @first_number }

// If just one has come, that's kept, since it's the one that an open form may be mentioning.
pub fn Join.new(edited: Letter, twin: Letter) -> Join {
  (kept, gone) = if edited.is_awaited() and not twin.is_awaited() {
    (twin, edited)
  } else {
    (edited, twin)
  }

  Join { kept, gone, first_number: number_after(kept.questions) }
}

// Unlike `fill_in` for a new letter, this keeps a repeated question twice, each with its own
// answers.
pub fn Join.joined_letter(self) -> Letter {
  proved require @kept.is_well_numbered() and @gone.is_well_numbered()
  claim result.is_well_numbered()

  added = @gone.questions.map(it => Question { ..it, number: @new_number(it.number) })
  Letter {
    ..@kept,
    arrival: if @kept.is_awaited() { :unknown } else { @kept.arrival },
    about: if @kept.about.is_empty() { @gone.about } else { @kept.about },
    questions: @kept.questions + added,
    mentions: @kept.mentions + @gone.mentions.filter(id => not @kept.mentions.has(id)),
    answers: @kept.answers + @gone.answers.filter(answer => not @kept.answers.has(answer)),
  }
}

// Makes what a letter said of either one be said of the joined letter.
pub fn Join.redirect(self, edit reply: Letter) {
  proved require @kept.id != @gone.id
  claim @redirects(old reply, reply)

  if reply.mentions.has(@gone.id) {
    reply.mentions.retain(id => id != @gone.id)
    if not reply.mentions.has(@kept.id) { reply.mentions.push(@kept.id) }
  }

  reply.answers = reply.answers.map(answer => @moved(answer))
}

// The same for what a record said.
pub fn Join.redirect_talk(self, edit talk: Talk) {
  proved require @kept.id != @gone.id
  claim @redirects_talk(old talk, talk)

  if talk.told_of.has(@gone.id) {
    talk.told_of.retain(id => id != @gone.id)
    if not talk.told_of.has(@kept.id) { talk.told_of.push(@kept.id) }
  }

  talk.ticks = talk.ticks.map(tick => Tick { ..tick, question: @moved(tick.question) })
}

fn Join.moved(self, question: QuestionId) -> QuestionId {
  if question.letter != @gone.id { return question }
  QuestionId { letter: @kept.id, number: @new_number(question.number) }
}

fn Join.new_number(self, number: Int) -> Int { @first_number + @place_of(number) }

// A number that no question had, as in a backup that's been edited, is still no question's.
fn Join.place_of(self, number: Int) -> Size {
  @gone.questions.find_where(it => it.number == number) else @gone.questions.size
}

// The id that a letter goes by after the join.
spec fn Join.id_for(self, id: Int) -> Int {
  if id == @gone.id { @kept.id } else { id }
}

spec fn Join.number_for(self, letter: Int, number: Int) -> Int {
  if letter == @gone.id { @first_number + @place_of(number) } else { number }
}

spec fn Join.says_as_much(self, letter: Letter, later: Letter) -> Bool {
  (every id in letter.mentions { later.mentions.has(@id_for(id)) })
    and every answer in letter.answers {
      any moved in later.answers {
        moved.letter == @id_for(answer.letter)
          and moved.number == @number_for(answer.letter, answer.number)
      }
    }
}

pub spec fn Join.redirects(self, before: Letter, after: Letter) -> Bool {
  identical(after, Letter { ..before, mentions: after.mentions, answers: after.answers })
    and @says_as_much(before, after)
}

// A tick goes with its question, to the number that `carries` gives that.
pub spec fn Join.redirects_talk(self, before: Talk, after: Talk) -> Bool {
  identical(after, Talk { ..before, ticks: after.ticks, told_of: after.told_of })
    and (every id in before.told_of { after.told_of.has(@id_for(id)) })
    and after.ticks.size == before.ticks.size
    and every i, tick in before.ticks {
      spec (asked, moved) = (tick.question, after.ticks[i].question)
      after.ticks[i].answer == tick.answer
        and moved.letter == @id_for(asked.letter)
        and moved.number == @number_for(asked.letter, asked.number)
    }
}

// Whether `later` stands for `letter` after the join, and has all that it had.
pub spec fn Join.carries(self, letter: Letter, later: Letter) -> Bool {
  later.id == @id_for(letter.id)
    and later.direction == letter.direction
    and (letter.arrival is :unknown | :given_up or later.arrival is :dated(_) | :confirmed(_))
    and @says_as_much(letter, later)
    and every question in letter.questions {
      any asked in later.questions {
        asked.text == question.text
          and asked.is_settled == question.is_settled
          and asked.number == @number_for(letter.id, question.number)
      }
    }
}

// The log's letters before and after those with the ids `edited` and `twin` became `joined`.
pub spec data Joining { before: [Letter], after: [Letter], edited: Int, twin: Int, joined: Int }

spec fn Joining.id_for(self, id: Int) -> Int {
  if id == @edited or id == @twin { @joined } else { id }
}

// Joining two letters loses no question, answer or acknowledgment, whatever numbers it gives out.
pub spec fn Joining.loses_nothing(self) -> Bool {
  every letter in @before {
    any later in @after { @is_whole(letter, later) }
  }
}

spec fn Joining.is_whole(self, letter: Letter, later: Letter) -> Bool {
  opaque

  later.id == @id_for(letter.id)
    and (is_acknowledged(@after, later) or not is_acknowledged(@before, letter))
    and (every id in letter.mentions { later.mentions.has(@id_for(id)) })
    and every question in letter.questions {
      any asked in later.questions { @is_same_question(letter, question, later, asked) }
    }
}

spec fn Joining.is_same_question(
  self,
  letter: Letter,
  question: Question,
  later: Letter,
  asked: Question,
) -> Bool {
  asked.text == question.text
    and asked.is_settled == question.is_settled
    and every reply in @before {
      not is_answer(reply, letter, question) or any same in @after {
        same.id == @id_for(reply.id) and is_answer(same, later, asked)
      }
    }
}

spec fn Joining.is_made_by(self, join: Join) -> Bool {
  @joined == join.kept.id
    and ((@edited == join.kept.id and @twin == join.gone.id)
      or (@twin == join.kept.id and @edited == join.gone.id))
    and every letter in @before {
      any later in @after { join.carries(letter, later) }
    }
}

pub proof fn carrying_loses_nothing(joining: Joining, join: Join) {
  require joining.is_made_by(join)
  claim joining.loses_nothing()
}
