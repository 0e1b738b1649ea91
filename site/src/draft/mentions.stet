// The letters that a letter mentions, and the ticks for the questions that it answers.
part of draft

pub fn Draft.set_mentions(edit self, letters: [Letter]) {
  claim if (old self).has_no_stray_mention() { @has_no_stray_mention() }

  @mentions = letters.map(
    letter => @mentions.first_where(it => it.letter.id == letter.id) else Mention { letter }
  )
  @answers = @answers.filter(answer => @does_mention(answer.letter))
}

pub fn Draft.does_mention(self, id: Int) -> Bool { @mentions.any(it => it.letter.id == id) }

fn Draft.does_answer(self, id: Int) -> Bool { @answers.any(answer => answer.letter == id) }

// Whether each mention that's only there for a tick still has one.
spec fn Draft.has_no_stray_mention(self) -> Bool {
  every mention in @mentions {
    not mention.is_from_tick or any answer in @answers { answer.letter == mention.letter.id }
  }
}

// To answer a question is to mention the letter that asked it. So the first tick for a letter
// brings a mention, which goes with the last.
pub fn Draft.set_answered(edit self, asked_in: Letter, number: Int, is_answered: Bool) {
  id = asked_in.id
  question = QuestionId { letter: id, number }
  if is_answered and not @does_answer(id) and not @does_mention(id) {
    @mentions.push(Mention { letter: asked_in, is_from_tick: true })
  }

  @answers.retain(answer => answer != question)
  if is_answered {
    @answers.push(question)
  } else if not @does_answer(id) {
    // One that stays for its arrival date is the family's own from now on.
    @mentions.retain(it => it.letter.id != id or not it.is_from_tick or it.arrived is not none)
    @mentions = @mentions.map(it => if it.letter.id == id {
      Mention { ..it, is_from_tick: false }
    } else {
      it
    })
  }
}

// For claims, which can't edit a draft.
fn Draft.with_answer(self, asked_in: Letter, number: Int, is_answered: Bool) -> Draft {
  var draft = copy self
  draft.set_answered(asked_in, number, is_answered)
  draft
}

pub proof fn ticks_leave_nothing_behind(draft: Draft, asked_in: Letter, number: Int) {
  require draft.has_no_stray_mention()

  spec ticked = draft.with_answer(asked_in, number, true)
  spec unticked = draft.with_answer(asked_in, number, false)
  claim ticked.has_no_stray_mention() and unticked.has_no_stray_mention()

  // Unticking takes no mention but one that a tick for this letter added, and that has no date.
  claim every mention in draft.mentions {
    (mention.is_from_tick and mention.arrived is none and mention.letter.id == asked_in.id)
      or any kept in unticked.mentions {
        kept.letter == mention.letter and kept.arrived == mention.arrived
      }
  }
}

// Ticking an answer and unticking it leaves the form as it was.
pub proof fn unticking_undoes_ticking(draft: Draft, asked_in: Letter, number: Int) {
  require draft.has_no_stray_mention()
  require not draft.answers.has(QuestionId { letter: asked_in.id, number })

  spec after = draft.with_answer(asked_in, number, true).with_answer(asked_in, number, false)
  claim after == draft

  prove after.answers == draft.answers
  prove after.mentions == draft.mentions by { cases draft.does_answer(asked_in.id) }
}
