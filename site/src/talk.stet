// The record of what was said at a visit or on a call. It's kept apart from the letters, so that it
// can be withdrawn without touching what they, or other records, show.
import ./calendar { Day }
import ./letter { QuestionId }

pub type Kind = visit | call

// What was said of one of the family's letters.
pub type Word =
  | had_come
  | came_on(Day)  // The letter has this date too, and keeps it if the record is deleted.
  | had_not_come  // It may still have come later that day.

pub data Mark { letter: Int, word: Word }

// A question that was settled. The answer is empty if it wasn't written down.
pub data Tick { question: QuestionId, answer: Text = "" }

pub data Talk {
  key id: Int,
  kind: Kind,
  day: Day,
  note: Text = "",
  marks: List<Mark> = [],
  ticks: List<Tick> = [],
  told_of: List<Int> = [],  // The letters that they said they had written.
}
