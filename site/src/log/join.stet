// Two entries in the log that turn out to be one letter. One is kept, and takes over from the
// other.
part of log

// Makes one letter of two, and returns its id.
pub fn Log.join(edit self, edited: Int, twin: Int) -> Int {
  require edited != twin
  proved require every letter in @letters {
    if letter.id == edited or letter.id == twin { letter.direction == :homeward }
  }

  claim if succeeds {
    @letters.size == old @letters.size - 1 and has_same_plans(old self, self)
  }

  claim if succeeds {
    Joining { before: old @letters, after: @letters, edited, twin, joined: result }.loses_nothing()
  }

  // The joined letter is as the rule says, and the rest change only in what they refer to.
  claim if succeeds {
    (old self).letter(edited) is some(one)
      and (old self).letter(twin) is some(other)
      and any joined in @letters { joined.id == result and is_joining_of(one, other, joined) }
  }

  claim if succeeds {
    every letter in old @letters {
      letter.id == edited or letter.id == twin or any later in @letters {
        identical(later, Letter { ..letter, mentions: later.mentions, answers: later.answers })
      }
    }
  }

  // It keeps what the records said of either.
  claim if succeeds {
    (old self).letter(edited) is some(one)
      and (old self).letter(twin) is some(other)
      and @talks.size == old @talks.size
      and every i, talk in old @talks { Join(one, other).redirects_talk(talk, @talks[i]) }
  }

  (first, second) = (@position_of(edited), @position_of(twin))
  join = Join(@letters[first], @letters[second])
  (kept_at, gone_at) = if join.kept.id == edited { (first, second) } else { (second, first) }
  for edit talk in @talks { join.redirect_talk(edit talk) }
  spec before = @letters
  @letters[kept_at] = join.joined_letter()
  spec joined = @letters
  for at, edit letter in @letters {
    invariant @letters.size == joined.size
    invariant every i in 0..at { join.redirects(joined[i], @letters[i]) }
    invariant every i in at..joined.size { identical(joined[i], @letters[i]) }

    join.redirect(edit letter)
  }

  // This step only makes the proof quicker.
  prove join.carries(join.kept, @letters[kept_at])
  prove every i, letter in before {
    join.carries(letter, @letters[if i == gone_at { kept_at } else { i }])
  }

  _ = @letters.remove(gone_at)
  prove every i, letter in before {
    spec at = if i == gone_at { kept_at } else { i }
    join.carries(letter, @letters[if at > gone_at { at - 1 } else { at }])
  }

  proof carrying_loses_nothing(
    Joining { before, after: @letters, edited, twin, joined: join.kept.id },
    join,
  )
  join.kept.id
}

// The questions that are taken over are numbered from `first_number`.
type Join { kept: Letter, gone: Letter, first_number: Int }
  claim every question in @kept.questions { question.number < @first_number }

// If just one has come, that's kept, since it's the one that an open form may be mentioning.
fn Join.new(edited: Letter, twin: Letter) -> Join {
  (kept, gone) = if edited.is_awaited() and not twin.is_awaited() {
    (twin, edited)
  } else {
    (edited, twin)
  }

  Join { kept, gone, first_number: number_after(kept.questions) }
}

// Unlike `fill_in` for a new letter, this keeps a repeated question twice, each with its own
// answers.
fn Join.joined_letter(self) -> Letter {
  proved require @kept.is_well_numbered() and @gone.is_well_numbered()
  claim result.is_well_numbered()

  added = @gone.questions.map(it => Question { ..it, number: @new_number(it.number) })
  Letter {
    ..@kept,
    arrival: if @kept.is_awaited() { :unknown } else { @kept.arrival },
    about: if @kept.about.is_empty() { @gone.about } else { @kept.about },
    questions: @kept.questions + added,
    mentions: @kept.mentions + @gone.mentions.filter(id => not @kept.mentions.has(id)),
    answers: @kept.answers + @gone.answers.filter(answer => not @kept.answers.has(answer)),
  }
}

// Makes what a letter said of either one be said of the joined letter.
fn Join.redirect(self, edit reply: Letter) {
  proved require @kept.id != @gone.id
  claim @redirects(old reply, reply)

  if reply.mentions.has(@gone.id) {
    reply.mentions.retain(id => id != @gone.id)
    if not reply.mentions.has(@kept.id) { reply.mentions.push(@kept.id) }
  }

  reply.answers = reply.answers.map(answer => @moved(answer))
}

// The same for what a record said.
fn Join.redirect_talk(self, edit talk: Talk) {
  proved require @kept.id != @gone.id
  claim @redirects_talk(old talk, talk)

  if talk.told_of.has(@gone.id) {
    talk.told_of.retain(id => id != @gone.id)
    if not talk.told_of.has(@kept.id) { talk.told_of.push(@kept.id) }
  }

  talk.ticks = talk.ticks.map(tick => Tick { ..tick, question: @moved(tick.question) })
}

fn Join.moved(self, question: QuestionId) -> QuestionId {
  if question.letter != @gone.id { return question }
  QuestionId { letter: @kept.id, number: @new_number(question.number) }
}

fn Join.new_number(self, number: Int) -> Int { @first_number + @place_of(number) }

// A number that no question had, as in a backup that's been edited, is still no question's.
fn Join.place_of(self, number: Int) -> Size {
  @gone.questions.find_where(it => it.number == number) else @gone.questions.size
}

// The rest of this file is what a join has to keep, and why it does.

// It has the arrival of whichever has come, or else it's awaited. That one's words come first, or
// else the edited one's.
pub spec fn is_joining_of(edited: Letter, twin: Letter, joined: Letter) -> Bool {
  spec (first, second) = if is_read(twin) and not is_read(edited) {
    (twin, edited)
  } else {
    (edited, twin)
  }

  joined.id == first.id
    and joined.written == first.written
    and joined.arrival == (if is_read(first) { first.arrival } else { :unknown })
    and joined.about == (if first.about == "" { second.about } else { first.about })
    and joined.questions.size == edited.questions.size + twin.questions.size
}

// The id that a letter goes by after the join.
spec fn Join.id_for(self, id: Int) -> Int {
  if id == @gone.id { @kept.id } else { id }
}

spec fn Join.number_for(self, letter: Int, number: Int) -> Int {
  if letter == @gone.id { @first_number + @place_of(number) } else { number }
}

spec fn Join.says_as_much(self, letter: Letter, later: Letter) -> Bool {
  (every id in letter.mentions { later.mentions.has(@id_for(id)) })
    and every answer in letter.answers {
      any moved in later.answers {
        moved.letter == @id_for(answer.letter)
          and moved.number == @number_for(answer.letter, answer.number)
      }
    }
}

spec fn Join.redirects(self, before: Letter, after: Letter) -> Bool {
  identical(after, Letter { ..before, mentions: after.mentions, answers: after.answers })
    and @says_as_much(before, after)
}

// A tick goes with its question, to the number that `carries` gives that.
spec fn Join.redirects_talk(self, before: Talk, after: Talk) -> Bool {
  identical(after, Talk { ..before, ticks: after.ticks, told_of: after.told_of })
    and (every id in before.told_of { after.told_of.has(@id_for(id)) })
    and after.ticks.size == before.ticks.size
    and every i, tick in before.ticks {
      spec (asked, moved) = (tick.question, after.ticks[i].question)
      after.ticks[i].answer == tick.answer
        and moved.letter == @id_for(asked.letter)
        and moved.number == @number_for(asked.letter, asked.number)
    }
}

// Whether `later` stands for `letter` after the join, and has all that it had.
spec fn Join.carries(self, letter: Letter, later: Letter) -> Bool {
  later.id == @id_for(letter.id)
    and later.direction == letter.direction
    and (letter.arrival is :unknown | :given_up or later.arrival is :dated(_) | :confirmed(_))
    and @says_as_much(letter, later)
    and every question in letter.questions {
      any asked in later.questions {
        asked.text == question.text
          and asked.is_settled == question.is_settled
          and asked.number == @number_for(letter.id, question.number)
      }
    }
}

// The log's letters before and after those with the ids `edited` and `twin` became `joined`.
pub spec data Joining { before: [Letter], after: [Letter], edited: Int, twin: Int, joined: Int }

spec fn Joining.id_for(self, id: Int) -> Int {
  if id == @edited or id == @twin { @joined } else { id }
}

// Joining two letters loses no question, answer or acknowledgment, whatever numbers it gives out.
pub spec fn Joining.loses_nothing(self) -> Bool {
  every letter in @before {
    any later in @after { @is_whole(letter, later) }
  }
}

spec fn Joining.is_whole(self, letter: Letter, later: Letter) -> Bool {
  opaque

  later.id == @id_for(letter.id)
    and (is_acknowledged(@after, later) or not is_acknowledged(@before, letter))
    and (every id in letter.mentions { later.mentions.has(@id_for(id)) })
    and every question in letter.questions {
      any asked in later.questions { @is_same_question(letter, question, later, asked) }
    }
}

spec fn Joining.is_same_question(
  self,
  letter: Letter,
  question: Question,
  later: Letter,
  asked: Question,
) -> Bool {
  asked.text == question.text
    and asked.is_settled == question.is_settled
    and every reply in @before {
      not is_answer(reply, letter, question) or any same in @after {
        same.id == @id_for(reply.id) and is_answer(same, later, asked)
      }
    }
}

spec fn Joining.is_made_by(self, join: Join) -> Bool {
  @joined == join.kept.id
    and ((@edited == join.kept.id and @twin == join.gone.id)
      or (@twin == join.kept.id and @edited == join.gone.id))
    and every letter in @before {
      any later in @after { join.carries(letter, later) }
    }
}

pub proof fn carrying_loses_nothing(joining: Joining, join: Join) {
  require joining.is_made_by(join)
  claim joining.loses_nothing()
}
