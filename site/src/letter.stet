// What the family writes down about one letter. Everything else is worked out from these.
import json { Json }
import ./calendar { Day }

// Outward letters go from home to the prison, and homeward ones come back.
pub type Direction = outward | homeward

pub fn Direction.opposite(self) -> Direction {
  if self == :outward { :homeward } else { :outward }
}

// What the family has been told about a letter's arrival, apart from the replies that mention it.
pub type Arrival =
  | unknown
  | dated(Day)      // It arrived on this day.
  | confirmed(Day)  // It had arrived by this day, but nobody knows just when.
  | given_up        // The family has stopped looking for it.

// A question is settled once it has been dealt with in person, or no longer matters.
pub data Question { key number: Int, text: Text, is_settled: Bool = false }

pub fn number_after(questions: [Question]) -> Int {
  claim every question in questions { question.number < result }

  (questions.map(it => it.number).max() else 0) + 1
}

pub data QuestionId { letter: Int, number: Int }

// Marks a letter as a card for an occasion. Its written date says which year it counts for. `day`
// is the one that was next when it was logged, and is only kept so that the saved layout stays the
// same.
pub data CardFor { occasion: Int, day: Int }

// The mailroom sent one of the family's letters back. It's kept apart from the arrival, and has its
// own mark for "Stop looking", so that clearing it leaves the letter as it was.
pub data Return { day: Day, reason: Text = "", is_given_up: Bool = false }

pub data Letter {
  key id: Int,
  direction: Direction,
  written: Day,
  arrival: Arrival = :unknown,
  about: Text = "",
  questions: List<Question> = [],
  mentions: List<Int> = [],
  answers: List<QuestionId> = [],
  card_for: CardFor? = none,
  came_back: Return? = none,
} where is_in_order(written, arrival) and is_sound_return(direction, written, came_back)

pub Letter is Json

fn is_in_order(written: Day, arrival: Arrival) -> Bool {
  match arrival {
    :dated(day) | :confirmed(day) => written <= day
    :unknown | :given_up => true
  }
}

fn is_sound_return(direction: Direction, written: Day, came_back: Return?) -> Bool {
  came_back is not some(back) or (direction == :outward and written <= back.day)
}

pub fn Letter.without_return(self) -> Letter { Letter { ..self, came_back: none } }

// Whether this letter shows that its writer had read `other`. Mentioning your own letter shows
// nothing about whether it arrived.
pub fn Letter.acknowledges(self, other: Letter) -> Bool {
  @direction != other.direction
    and (@mentions.has(other.id) or @answers.any(answer => answer.letter == other.id))
}

// The same in README.md's words, for claims, so that they don't lean on the code that they judge: a
// letter going the other way mentions this one, or answers one of its questions.
pub spec fn is_acknowledgment_of(reply: Letter, letter: Letter) -> Bool {
  reply.direction != letter.direction
    and (reply.mentions.has(letter.id)
      or any answer in reply.answers { answer.letter == letter.id })
}

// For claims too. The family knows what a letter says if they wrote it, or if it has come.
pub spec fn is_read(letter: Letter) -> Bool {
  letter.direction == :outward or letter.arrival is :dated(_) | :confirmed(_)
}

// Answers refer to questions by number, so two questions in a letter can't share one.
pub fn Letter.is_well_numbered(self) -> Bool {
  claim result == @questions.all_distinct(question => question.number)

  for i, question in @questions {
    if @questions[..i].any(earlier => earlier.number == question.number) { return false }
  }

  true
}

pub fn Letter.asks(self, number: Int) -> Bool { @questions.any(it => it.number == number) }

// Whether the family only knows of this letter because a later one spoke of it.
pub fn Letter.is_awaited(self) -> Bool {
  @direction == :homeward and @arrival is :unknown | :given_up
}
