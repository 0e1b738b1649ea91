// Short ways to write letters in tests.
import ./calendar { Day }
import ./letter { Arrival, Letter, Question, QuestionId }

pub fn ours(
  id: Int,
  written: Day,
  arrival: Arrival = :unknown,
  mentions: List<Int> = [],
  answers: List<QuestionId> = [],
  asks: List<Text> = [],
) -> Letter {
  questions = List.filled_by(asks.size, i => Question { number: i + 1, text: asks[i] })
  Letter { id, direction: :outward, written, arrival, mentions, answers, questions }
}

pub fn theirs(
  id: Int,
  written: Day,
  arrival: Arrival = :unknown,
  mentions: List<Int> = [],
  answers: List<QuestionId> = [],
  asks: List<Text> = [],
) -> Letter {
  Letter {
    ..ours(id, written, arrival: arrival, mentions: mentions, answers: answers, asks: asks),
    direction: :homeward,
  }
}

pub fn question(letter: Int, number: Int) -> QuestionId { QuestionId { letter, number } }
