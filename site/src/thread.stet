// What has become of each question.
import ./crossing { Crossing }
import ./letter { Letter, Question, QuestionId, is_read, is_acknowledgment_of }
import ./receipt { had_by, may_have_arrived_on }
import ./talk { Talk, is_denied_after, last_denial }
import ./trip { Trip }

pub type Standing =
  | settled
  | answered(Letter)
  | overlooked(Letter)  // This reply was written with the question in hand, and doesn't answer it.
  | undelivered         // The letter that asks it may be lost.
  | crossed(Crossing)   // A letter came the other way, but was written too soon to answer it.
  | waiting

pub data Thread { key id: QuestionId, text: Text, asked_in: Letter, standing: Standing }

pub fn Thread.is_open(self) -> Bool { @standing is not :settled | :answered(_) }

// It would be unfair to blame a reply for missing a question, unless the question had arrived by
// then, whichever of the possible days it really came on. On the day itself the mail may have come
// after the reply was written, so only a mention shows that it hadn't.
pub spec fn is_fair_to_blame(letters: [Letter], asked_in: Letter, reply: Letter) -> Bool {
  reply.direction != asked_in.direction and reply.written >= asked_in.written and every day: Int {
    if may_have_arrived_on(letters, asked_in, day) {
      day < reply.written or (day == reply.written and is_acknowledgment_of(reply, asked_in))
    }
  }
}

// A reply written before a day when a letter hadn't come is never blamed for overlooking its
// questions.
pub spec fn spares_early_replies(talks: [Talk], thread: Thread) -> Bool {
  thread.standing is not :overlooked(reply) or every talk in talks {
    if talk.says_had_not_come(thread.asked_in.id) { reply.written >= talk.day }
  }
}

// While a letter has a return, nobody is blamed for overlooking its questions. An open one may be
// lost.
pub spec fn spares_returned_letter(thread: Thread) -> Bool {
  thread.asked_in.came_back is none or thread.standing is :settled | :answered(_) | :undelivered
}

// Whether the log shows, in so many words, that the letter had arrived by this day. An arrival date
// wins over anything else.
spec fn is_known_by(letters: [Letter], letter: Letter, day: Int) -> Bool {
  spec is_mentioned = any reply in letters {
    is_acknowledgment_of(reply, letter) and letter.written <= reply.written <= day
  }

  match letter.arrival {
    :dated(known) => known <= day
    :confirmed(by) => by <= day or is_mentioned
    :unknown | :given_up => is_mentioned
  }
}

// Whether this is a reply that has been read, and whose writer is known to have had the letter.
spec fn was_written_with(letters: [Letter], talks: [Talk], letter: Letter, reply: Letter) -> Bool {
  reply.direction != letter.direction
    and letter.came_back is none
    and is_read(reply)
    and not is_denied_after(talks, letter.id, reply.written)
    and (is_known_by(letters, letter, reply.written - 1)
      or (is_known_by(letters, letter, reply.written) and is_acknowledgment_of(reply, letter)))
}

pub spec fn is_answer(reply: Letter, letter: Letter, question: Question) -> Bool {
  reply.direction != letter.direction and any answer in reply.answers {
    answer.letter == letter.id and answer.number == question.number
  }
}

// Nobody has marked it settled, and no letter going the other way answers it.
pub spec fn is_unresolved(letters: [Letter], letter: Letter, question: Question) -> Bool {
  not question.is_settled and every reply in letters { not is_answer(reply, letter, question) }
}

// Whether a thread is about this question, and tells the truth of it.
pub spec fn is_true_account(
  letters: [Letter],
  talks: [Talk],
  letter: Letter,
  question: Question,
  thread: Thread,
) -> Bool {
  opaque

  spec is_passed_over = any reply in letters { was_written_with(letters, talks, letter, reply) }
  thread.id.letter == letter.id
    and thread.id.number == question.number
    and thread.text == question.text
    and identical(thread.asked_in, letter)
    and match thread.standing {
      :settled => question.is_settled
      :answered(reply) =>
        not question.is_settled and letters.has(reply) and is_answer(reply, letter, question)
      :overlooked(reply) => is_unresolved(letters, letter, question)
        and letters.has(reply)
        and was_written_with(letters, talks, letter, reply)
      :undelivered | :crossed(_) | :waiting =>
        is_unresolved(letters, letter, question) and not is_passed_over
    }
}

pub fn trace_question(
  letters: [Letter],
  talks: [Talk],
  crossings: [Crossing],
  trip: Trip,
  question: Question,
) -> Thread {
  claim is_true_account(letters, talks, trip.letter, question, result)
  claim result.is_open() == is_unresolved(letters, trip.letter, question)
  claim if result.standing is :overlooked(reply) { is_fair_to_blame(letters, trip.letter, reply) }
  claim spares_early_replies(talks, result)
  claim spares_returned_letter(result)

  // When nobody is to blame, the excuse that's given is a true one, and is given if there is one.
  spec is_lost = trip.status is :missing(_) | :given_up | :came_back(_)
  claim match result.standing {
    :undelivered => is_lost
    :crossed(crossing) =>
      not is_lost and crossings.has(crossing) and crossing.involves(trip.letter.id)
    :waiting => not is_lost
      and every crossing in crossings { not crossing.involves(trip.letter.id) }
    else => true
  }

  Thread {
    id: QuestionId { letter: trip.letter.id, number: question.number },
    text: question.text,
    asked_in: trip.letter,
    standing: standing_of(letters, talks, crossings, trip, question),
  }
}

fn standing_of(
  letters: [Letter],
  talks: [Talk],
  crossings: [Crossing],
  trip: Trip,
  question: Question,
) -> Standing {
  letter = trip.letter
  if question.is_settled { return :settled }
  if letters.first_where(reply => answers(reply, letter, question)) is some(reply) {
    return :answered(reply)
  }

  if first_written_with(letters, talks, letter) is some(reply) { return :overlooked(reply) }
  if trip.may_be_lost() { return :undelivered }
  :crossed(crossings.last_where(crossing => crossing.involves(letter.id)) else return :waiting)
}

pub fn answers(reply: Letter, asked_in: Letter, question: Question) -> Bool {
  reply.direction != asked_in.direction
    and reply.answers.has(QuestionId { letter: asked_in.id, number: question.number })
}

// Nothing can be held against a letter that hasn't come, since nobody knows what it says.
fn is_read_reply(reply: Letter, letter: Letter) -> Bool {
  reply.direction != letter.direction and not reply.is_awaited()
}

// The first reply whose writer is known to have had the letter. A likely arrival isn't enough. Nor
// is being written on the day that it came, since the mail may have come later that day.
fn first_written_with(letters: [Letter], talks: [Talk], letter: Letter) -> read Letter? {
  if letter.came_back is not none { return none }
  day = try had_by(letters, letter)

  // The forms refuse a log in which this makes a difference, but a backup may be one.
  not_before = last_denial(talks, letter.id)?.day else day
  letters.first_where(reply => {
    is_read_reply(reply, letter)
      and reply.written >= not_before
      and (reply.written > day or (reply.written == day and reply.acknowledges(letter)))
  })
}
