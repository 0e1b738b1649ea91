import ./helpers { call, ours, question, theirs }
import ./letter { Letter }

// Today is day 120, and an outward letter is guessed to take 7 days.
fn agenda_for(letters: [Letter], visit: Day?) -> Agenda { Agenda(Report(letters, [], 120), visit) }

fn asked() -> Letter { theirs(1, 80, arrival: :dated(84), asks: ["How's Mom?"]) }

fn answering(id: Int, written: Day) -> Letter { ours(id, written, answers: [question(1, 1)]) }

test "the next visit is the first that isn't past" {
  expect next_visit([140, 100, 125], [], 120) == 125
  expect next_visit([140, 120], [], 120) == 120
  expect next_visit([100], [], 120) is none
}

fn visit_on(day: Day) -> Talk { Talk { ..call(day), kind: :visit } }

test "a recorded visit is no longer the next one, but a call leaves the plan alone" {
  expect next_visit([120], [visit_on(120)], 120) is none
  expect next_visit([120], [call(120), visit_on(119)], 120) == 120
}

test "only the latest past visit is offered for recording, and only if it has no record" {
  expect visit_to_record([110, 100, 120], [call(110), visit_on(100)], 120) == 110
  expect visit_to_record([110, 100], [visit_on(each(110, 115))], 120) is none
  expect visit_to_record([120], [], 120) is none
}

test "overlooked questions come first, then lost ones, then the rest" {
  letters = [
    ours(1, 60, asks: ["lost"]),
    ours(2, 110, asks: ["waiting"]),
    ours(3, 111, arrival: :dated(113), asks: ["overlooked"]),
    theirs(4, 118, arrival: :dated(119)),
  ]

  expect agenda_for(letters, 125).to_ask.map(it => it.text) == ["overlooked", "lost", "waiting"]
}

test "an answer is brought along only if its letter won't be there before the visit" {
  letters = [asked(), answering(2, 118)]
  expect agenda_for(letters, 125).to_answer.size == 1 and agenda_for(letters, 125).to_tell.size == 1
  expect agenda_for(letters, 126).size() == 0
  expect agenda_for(letters, none).size() == 0
}

test "an answer in a missing letter is brought to the visit, unless it's been sent again" {
  expect agenda_for([asked(), answering(2, 84)], 130).to_answer.size == 1
  expect agenda_for([asked(), answering(2, 84), answering(3, 118)], 130).to_answer.size == 0
}

test "a letter of theirs that's still in the mail isn't the family's news to tell" {
  agenda = agenda_for([theirs(1, 118), ours(2, 118)], 122)
  expect agenda.to_tell.map(trip => trip.letter.id) == [2]
}

test "a question that the family overlooked comes before one that it's answered" {
  later = theirs(3, 100, arrival: :dated(104), asks: ["How's the dog?"])
  expect agenda_for([asked(), answering(2, 118), later], 125).to_answer.map(it => it.text)
    == ["How's the dog?", "How's Mom?"]
}

test "a letter that's due on the day of the visit is still on the list that morning" {
  agenda = agenda_for([asked(), answering(2, 113)], 120)
  expect agenda.to_answer.map(it => it.text) == ["How's Mom?"]
  expect agenda.to_tell.map(trip => trip.letter.id) == [2]
  expect agenda_for([asked(), answering(2, 112)], 120).size() == 0
}
