// The questions that a letter asks, and what happens when an answered one is reworded.
part of draft

// A form never gives out a number twice, or a new question would inherit a removed one's answers.
pub fn Draft.add_question(edit self) {
  @questions.push(Question { number: @next_number, text: "" })
  @next_number += 1
}

// The answered or settled question that this one has been typed over, if its words now differ. One
// that's left blank is just removed.
pub fn Draft.typed_over(self, question: Question, log: Log) -> Question? {
  opened = try @original
  words = unicode.trim(question.text)
  as_heard(log.talks, opened).questions.first_where(earlier => {
    earlier.number == question.number
      and not words.is_empty()
      and words != unicode.trim(earlier.text)
      and (earlier.is_settled or log.letters.any(reply => answers(reply, opened, earlier)))
  })
}

// This is none until the form has been told, and again if the words are changed after that.
pub fn Draft.is_same_question(self, question: Question) -> Bool? {
  words = unicode.trim(question.text)
  @rewordings.first_where(it => it.number == question.number and it.text == words)?.is_same
}

pub fn Draft.set_same_question(edit self, question: Question, is_same: Bool) {
  @rewordings.retain(it => it.number != question.number)
  @rewordings.push(Rewording {
    number: question.number,
    text: unicode.trim(question.text),
    is_same,
  })
}

// Answers go by number, so a question has an answered or settled one's number only if it has its
// words too, or if the form was told that with these words it's the same question.
spec fn Draft.has_earned_number(self, letters: [Letter], talks: [Talk], asked: Question) -> Bool {
  @original is not some(opened) or every earlier in opened.questions {
    spec is_ticked = any talk in talks { talk.settles(opened.id, earlier.number) }
    earlier.number != asked.number
      or (is_unresolved(letters, opened, earlier) and not is_ticked)
      or asked.text == unicode.trim(earlier.text)
      or @rewordings.has(Rewording { number: asked.number, text: asked.text, is_same: true })
  }
}

// One that's called a new question goes last, with a new number, as if it had just been added.
fn Draft.questions_to_save(self, log: Log) -> List<Question> {
  claim if succeeds {
    every asked in result { @has_earned_number(log.letters, log.talks, asked) }
  }

  var kept = List<Question>(), added = List<Question>()
  first_new = max(@next_number, number_after(@original?.questions else []))
  for question in @questions {
    text = unicode.trim(question.text)
    if text.is_empty() { continue }
    is_same = if @typed_over(question, log) is none {
      some(true)
    } else {
      @is_same_question(question)
    }

    if is_same is none { fail Refusal.same_or_new(text) }
    if is_same == true {
      kept.push(Question { ..question, text })
    } else {
      added.push(Question { number: first_new + added.size, text })
    }
  }

  kept + added
}
