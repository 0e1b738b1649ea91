// Everything that's saved. This file has the type and its lookups, and the parts in log/ read it
// from a backup, work out its report and change it.
import json { Json }
import ./calendar { Day }
import ./cards { DayOfMonth, Month, Occasion }
import ./delay { learn, returns_are_ignored }
import ./evidence { spares_others }
import ./letter { Letter, Question, QuestionId, Return, is_read, number_after }
import ./receipt { has_acknowledgment, is_acknowledged }
import ./report { Report }
import ./talk { Talk, Tick, as_heard, drops_letter, keeps_up_with }
import ./thread { is_answer, spares_early_replies }

part log/backup, log/report, log/letters, log/join, log/arrivals, log/talks, log/plans

pub type Log {
  pub name: Text,
  pub readonly letters: List<Letter>,
  pub readonly visits: List<Day> = [],
  pub readonly occasions: List<Occasion> = [],
  pub readonly talks: List<Talk> = [],
  next_id: Int,
}
  // Mentions refer to letters by id. Ids only go up, so none is shared or used a second time.
  claim every letter in @letters { letter.id < @next_id }
  claim every i in 1..@letters.size { @letters[i - 1].id < @letters[i].id }
  // Cards refer to occasions by id, and the same goes for those.
  claim every occasion in @occasions { occasion.id < @next_id }
  claim every i in 1..@occasions.size { @occasions[i - 1].id < @occasions[i].id }
  // So it does for the records of visits and calls.
  claim every talk in @talks { talk.id < @next_id }
  claim every i in 1..@talks.size { @talks[i - 1].id < @talks[i].id }
  // Answers refer to questions by number.
  claim every letter in @letters { letter.is_well_numbered() }

pub Log is Json

// Another tab may have deleted the letter or the record that a change is about.
pub data NoSuchLetter {}
pub data NoSuchTalk {}

pub fn Log.new(name: Str) -> Log { Log { name, letters: [], next_id: 1 } }

pub fn Log.letter(self, id: Int) -> read Letter? {
  claim every letter in @letters {
    if letter.id == id { result is some(found) and identical(found, letter) }
  }

  @letters.first_where(letter => letter.id == id)
}

pub fn Log.still_asks(self, question: QuestionId) -> Bool {
  @letter(question.letter) is some(asker) and asker.asks(question.number)
}

pub fn Log.talk(self, id: Int) -> read Talk? { @talks.first_where(talk => talk.id == id) }

pub fn Log.talks_settling(self, id: QuestionId) -> List<Talk> {
  @talks.filter(talk => talk.settles(id.letter, id.number))
}

fn Log.position_of(self, id: Int) -> Size {
  claim succeeds == any letter in @letters { letter.id == id }
  claim if succeeds {
    result < @letters.size and every i, letter in @letters { (letter.id == id) == (i == result) }
  }

  @letters.find_where(letter => letter.id == id) else fail NoSuchLetter {}
}

// Whether two logs differ in nothing but their letters and records.
spec fn has_same_plans(before: Log, after: Log) -> Bool {
  after.name == before.name
    and after.visits == before.visits
    and after.occasions == before.occasions
}

// Puts another log in this one's place, as Undo does. Ids go on from where they had got to, since a
// form that's open in another tab may still hold one that was given out.
pub fn Log.replace_with(edit self, other: Log) {
  claim identical(self, Log { ..other, next_id: @next_id }) and @next_id >= old @next_id

  self = Log { ..other, next_id: max(@next_id, other.next_id) }
}
