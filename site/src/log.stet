// Everything that's saved, and the changes that can be made to it.
import json { Json }
import ./calendar { Day }
import ./cards { DayOfMonth, Month, Occasion }
import ./letter { Letter, QuestionId }

pub type Log {
  pub name: Text,
  pub readonly letters: List<Letter>,
  pub readonly visits: List<Day> = [],
  pub readonly occasions: List<Occasion> = [],
  next_id: Int,
}
  // Mentions refer to letters by id. Ids only go up, so none is shared or used a second time.
  claim every letter in @letters { letter.id < @next_id }
  claim every i in 1..@letters.size { @letters[i - 1].id < @letters[i].id }

pub Log is Json

// Another tab may have deleted the letter that a change is about.
pub data NoSuchLetter {}

pub fn Log.new(name: Str) -> Log { Log { name, letters: [], next_id: 1 } }

pub fn Log.letter(self, id: Int) -> read Letter? { @letters.first_where(letter => letter.id == id) }

fn Log.position_of(self, id: Int) -> Size {
  @letters.find_where(letter => letter.id == id) else fail NoSuchLetter {}
}

// Adds the letter under a new id, which it returns.
pub fn Log.add(edit self, letter: Letter) -> Int {
  claim @letters == old @letters + [Letter { ..letter, id: result }]

  id = @next_id
  @next_id += 1
  @letters.push(Letter { ..letter, id })
  id
}

// Replaces the letter that has the same id. Answers to questions that it no longer asks are
// dropped.
pub fn Log.revise(edit self, letter: Letter) {
  @letters[@position_of(letter.id)] = letter
  for edit other in @letters {
    other.answers.retain(answer => {
      answer.letter != letter.id or letter.questions.any(asked => asked.number == answer.number)
    })
  }
}

pub fn Log.remove(edit self, id: Int) {
  _ = @letters.remove(@position_of(id))
  for edit other in @letters {
    other.mentions.retain(mentioned => mentioned != id)
    other.answers.retain(answer => answer.letter != id)
  }
}

// Notes that a letter had arrived by `today`. A known arrival date says more, and so is kept.
pub fn Log.confirm(edit self, id: Int, today: Day) {
  edit letter = @letters[@position_of(id)]
  if letter.arrival is :unknown | :given_up {
    letter.arrival = :confirmed(max(today, letter.written))
  }
}

pub fn Log.give_up(edit self, id: Int) {
  edit letter = @letters[@position_of(id)]
  if letter.arrival is :unknown { letter.arrival = :given_up }
}

// Takes back `confirm` or `give_up`.
pub fn Log.look_again(edit self, id: Int) {
  edit letter = @letters[@position_of(id)]
  if letter.arrival is not :dated(_) { letter.arrival = :unknown }
}

pub fn Log.set_settled(edit self, id: QuestionId, is_settled: Bool) {
  edit letter = @letters[@position_of(id.letter)]
  for edit question in letter.questions {
    if question.number == id.number { question.is_settled = is_settled }
  }
}

// Sets the next visit in place of any that was planned. Past ones are kept, for the drawing.
pub fn Log.plan_visit(edit self, day: Day?, today: Day) {
  @visits.retain(visit => visit < today)
  @visits.push(day else return)
}

pub fn Log.add_occasion(edit self, name: Str, month: Month, day: DayOfMonth) {
  @occasions.push(Occasion { id: @next_id, name, month, day })
  @next_id += 1
}

pub fn Log.remove_occasion(edit self, id: Int) { @occasions.retain(occasion => occasion.id != id) }
