// Adding, correcting and deleting letters, and settling their questions.
part of log

// Adds the letter under a new id, which it returns.
pub fn Log.add(edit self, letter: Letter) -> Int {
  require letter.is_well_numbered()
  claim @letters == old @letters + [Letter { ..letter, id: result }]
  claim has_same_plans(old self, self) and identical(@talks, old @talks)

  id = @next_id
  @next_id += 1
  @letters.push(Letter { ..letter, id })
  id
}

// Returns the id of their letter of that day, and adds it as awaited if the log doesn't have it.
// The letter with the id `apart_from` doesn't count.
pub fn Log.find_or_await(edit self, written: Day, apart_from: Int? = none) -> Int {
  known = @letters.first_where(
    it => it.direction == :homeward and it.written == written and it.id != apart_from
  )?.id
  known else @add(Letter { id: 0, direction: :homeward, written })
}

// Whether `after` is `before`, less just its answers to questions that `revised` no longer asks. It
// was still written with that letter in hand, so a mention stands in for them.
pub spec fn follows_revision(before: Letter, after: Letter, revised: Letter) -> Bool {
  spec standing = before.answers.filter(answer => {
    answer.letter != revised.id or any asked in revised.questions { asked.number == answer.number }
  })

  spec needs_mention = standing.size < before.answers.size and not before.mentions.has(revised.id)
  identical(after, Letter { ..before, mentions: after.mentions, answers: after.answers })
    and after.answers == standing
    and after.mentions
      == if needs_mention { before.mentions + [revised.id] } else { before.mentions }
}

// Replaces the letter that has the same id. Answers to questions that it no longer asks are
// dropped, from letters and from records.
pub fn Log.revise(edit self, letter: Letter) {
  require letter.is_well_numbered()
  claim succeeds == any known in old @letters { known.id == letter.id }
  claim if fails { identical(self, old self) }
  claim @letters.size == old @letters.size and has_same_plans(old self, self)
  claim if succeeds {
    every i in 0..@letters.size {
      if (old @letters)[i].id == letter.id {
        identical(@letters[i], letter)
      } else {
        follows_revision((old @letters)[i], @letters[i], letter)
      }
    }
  }

  claim spares_others(old @letters, @letters, letter.id)
  claim if succeeds {
    @talks.size == old @talks.size
      and every i, talk in old @talks { keeps_up_with(talk, @talks[i], letter) }
  }

  position = @position_of(letter.id)
  for edit other in @letters { drop_stale_answers(edit other, letter) }
  @letters[position] = letter
  for edit talk in @talks { talk.keep_up_with(letter) }
}

fn drop_stale_answers(edit reply: Letter, revised: Letter) {
  claim follows_revision(old reply, reply, revised)

  count = reply.answers.size
  reply.answers.retain(answer => answer.letter != revised.id or revised.asks(answer.number))
  if reply.answers.size < count and not reply.mentions.has(revised.id) {
    reply.mentions.push(revised.id)
  }
}

// Whether `after` is `before`, less just what it said of the letter with this id.
spec fn forgets(before: Letter, after: Letter, id: Int) -> Bool {
  identical(after, Letter { ..before, mentions: after.mentions, answers: after.answers })
    and after.mentions == before.mentions.filter(mentioned => mentioned != id)
    and after.answers == before.answers.filter(answer => answer.letter != id)
}

pub fn Log.remove(edit self, id: Int) {
  claim succeeds == any known in old @letters { known.id == id }
  claim if fails { identical(self, old self) } else { @letters.size == old @letters.size - 1 }
  claim has_same_plans(old self, self)
  claim every letter in @letters { letter.id != id }
  claim if succeeds {
    every letter in old @letters {
      letter.id == id or any later in @letters { forgets(letter, later, id) }
    }
  }

  claim spares_others(old @letters, @letters, id)
  claim if succeeds {
    @talks.size == old @talks.size
      and every i, talk in old @talks { drops_letter(talk, @talks[i], id) }
  }

  position = @position_of(id)
  for edit talk in @talks { talk.drop_letter(id) }
  for edit other in @letters { forget(edit other, id) }
  _ = @letters.remove(position)
  proof forgetting_spares_others(old @letters, @letters, id)
}

proof fn forgetting_spares_others(before: [Letter], after: [Letter], id: Int) {
  require every letter in before {
    letter.id == id or any later in after { forgets(letter, later, id) }
  }

  claim spares_others(before, after, id)
}

fn forget(edit reply: Letter, id: Int) {
  claim forgets(old reply, reply, id)

  reply.mentions.retain(mentioned => mentioned != id)
  reply.answers.retain(answer => answer.letter != id)
}

pub fn Log.set_settled(edit self, id: QuestionId, is_settled: Bool) {
  // Only that question's mark changes, so no other is taken off the visit's list.
  claim @letters.size == old @letters.size and has_same_plans(old self, self)
  claim every i, letter in old @letters {
    identical(@letters[i], Letter { ..letter, questions: @letters[i].questions })
      and @letters[i].questions.size == letter.questions.size
      and every j, question in letter.questions {
        spec is_meant = letter.id == id.letter and question.number == id.number
        @letters[i].questions[j]
          == if is_meant { Question { ..question, is_settled } } else { question }
      }
  }

  // Reopening it takes it out of each record, and nothing else with it.
  claim if succeeds {
    @talks.size == old @talks.size and every i, talk in old @talks {
      identical(@talks[i], Talk { ..talk, ticks: @talks[i].ticks })
        and @talks[i].ticks == talk.ticks.filter(tick => is_settled or tick.question != id)
    }
  }

  edit letter = @letters[@position_of(id.letter)]
  letter.questions = letter.questions.map(question => {
    if question.number == id.number { Question { ..question, is_settled } } else { question }
  })

  for edit talk in @talks { talk.ticks.retain(tick => is_settled or tick.question != id) }
}
