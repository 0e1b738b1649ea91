// What has become of each question.
import ./crossing { Crossing }
import ./letter { Letter, Question, QuestionId }
import ./receipt { had_by }
import ./trip { Trip }

pub type Standing =
  | settled
  | answered(Letter)
  | overlooked(Letter)  // This reply was written with the question in hand, and doesn't answer it.
  | undelivered         // The letter that asks it may be lost.
  | crossed(Crossing)   // A letter came the other way, but was written too soon to answer it.
  | waiting

pub data Thread { key id: QuestionId, text: Text, asked_in: Letter, standing: Standing }

pub fn Thread.is_open(self) -> Bool { @standing is not :settled | :answered(_) }

// Whether all that the log says allows the letter to have arrived on this day. If nobody has said
// that it arrived, that's any day from its writing on.
pub spec fn may_have_arrived_on(letters: [Letter], letter: Letter, day: Int) -> Bool {
  spec is_before_replies = every reply in letters {
    if reply.acknowledges(letter) { day <= reply.written }
  }

  day >= letter.written and match letter.arrival {
    :dated(known) => day == known
    :confirmed(by) => day <= by and is_before_replies
    :unknown | :given_up => is_before_replies
  }
}

// It would be unfair to blame a reply for missing a question, unless the question had arrived by
// the day of its writing, whichever of the possible days it really came on.
pub spec fn is_fair_to_blame(letters: [Letter], asked_in: Letter, reply: Letter) -> Bool {
  reply.direction != asked_in.direction and reply.written >= asked_in.written and every day: Int {
    if may_have_arrived_on(letters, asked_in, day) { day <= reply.written }
  }
}

pub fn trace_question(
  letters: [Letter],
  crossings: [Crossing],
  trip: Trip,
  question: Question,
) -> Thread {
  claim identical(result.asked_in, trip.letter)
  claim if result.standing is :overlooked(reply) { is_fair_to_blame(letters, trip.letter, reply) }

  // Nobody is blamed for a question that has an answer, in whichever letter that came.
  claim if result.is_open() {
    every reply in letters { not answers(reply, trip.letter, question) }
  }

  // A question that really was passed over is pointed out.
  claim if result.is_open() and trip.letter.arrival is :dated(day) {
    every reply in letters {
      if is_read_reply(reply, trip.letter) and reply.written > day {
        result.standing is :overlooked(_)
      }
    }
  }

  Thread {
    id: QuestionId { letter: trip.letter.id, number: question.number },
    text: question.text,
    asked_in: trip.letter,
    standing: standing_of(letters, crossings, trip, question),
  }
}

fn standing_of(
  letters: [Letter],
  crossings: [Crossing],
  trip: Trip,
  question: Question,
) -> Standing {
  letter = trip.letter
  if question.is_settled { return :settled }
  if letters.first_where(reply => answers(reply, letter, question)) is some(reply) {
    return :answered(reply)
  }

  if first_written_with(letters, letter) is some(reply) { return :overlooked(reply) }
  if trip.may_be_lost() { return :undelivered }
  :crossed(crossings.last_where(crossing => crossing.involves(letter.id)) else return :waiting)
}

pub fn answers(reply: Letter, asked_in: Letter, question: Question) -> Bool {
  reply.direction != asked_in.direction
    and reply.answers.has(QuestionId { letter: asked_in.id, number: question.number })
}

// Nothing can be held against a letter that hasn't come, since nobody knows what it says.
fn is_read_reply(reply: Letter, letter: Letter) -> Bool {
  reply.direction != letter.direction and not reply.is_awaited()
}

// The first reply whose writer is known to have had the letter. A likely arrival isn't enough. Nor
// is being written on the day that it came, since the mail may have come later that day.
fn first_written_with(letters: [Letter], letter: Letter) -> read Letter? {
  day = try had_by(letters, letter)
  letters.first_where(reply => {
    is_read_reply(reply, letter)
      and (reply.written > day or (reply.written == day and reply.acknowledges(letter)))
  })
}
