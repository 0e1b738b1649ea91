import json
import ./helpers { call, log_with, ours, question, returned, theirs }
import ./letter { Arrival }
import ./talk { Mark }

// Letter 1 asks two questions, and letter 2 answers them both.
fn asked_and_answered() -> Log {
  answering = theirs(2, 110, mentions: [1], answers: [question(1, 1), question(1, 2)])
  log_with([ours(1, 100, asks: ["Boots?", "Books?"]), answering], [])
}

test "deleting a letter removes what refers to it, and its id isn't used again" {
  var log = asked_and_answered()
  log.remove(1)
  expect log.letters == [theirs(2, 110)]
  log.remove(2)
  expect log.add(ours(0, 120)) == 3
  expect log.remove(2) fails NoSuchLetter {}
}

test "an id isn't used again after the log has been put back, or erased" {
  var log = asked_and_answered()
  _ = log.add(ours(0, 120))
  log.replace_with(asked_and_answered())
  expect log.letters == asked_and_answered().letters
  expect log.add(ours(0, 120)) == 4
  log.replace_with(Log("Danny"))
  expect log.add(ours(0, 120)) == 5
}

test "taking a question out of a letter drops only the answer to that one" {
  var log = asked_and_answered()
  log.revise(ours(1, 100, asks: ["Boots?"]))
  expect log.letters[1] == theirs(2, 110, mentions: [1], answers: [question(1, 1)])
}

test "a reply whose only answer is dropped still acknowledges the letter" {
  letters = [ours(1, 100, asks: ["Boots?"]), theirs(2, 110, answers: [question(1, 1)])]
  var log = log_with(letters, [])
  log.revise(ours(1, 100))
  expect log.letters[1] == theirs(2, 110, mentions: [1])
}

test "a letter can be given up on, confirmed and looked for again" {
  var log = asked_and_answered()
  log.give_up(1, 130)
  expect log.letters[0].arrival == :given_up
  log.confirm(1, 130)
  log.give_up(1, 130)
  log.look_again(1)
  expect log.letters[0].arrival == :confirmed(130)
  log.unconfirm(1)
  expect log == asked_and_answered()
}

test "confirming a letter, giving up on it and taking either back all keep its arrival date" {
  var log = Log("Danny")
  id = log.add(ours(0, 100, arrival: :dated(108)))
  log.confirm(id, 130)
  log.give_up(id, 130)
  log.look_again(id)
  log.unconfirm(id)
  expect log.letters[0].arrival == :dated(108)
}

test "settling a question leaves the others open" {
  var log = asked_and_answered()
  log.set_settled(question(1, 2), true)
  expect log.letters[0].questions.map(asked => asked.is_settled) == [false, true]
}

test "a saved log reads back, unless it's been damaged" {
  saved = json.encode(asked_and_answered())
  expect json.try_decode<Log>(saved) == asked_and_answered()
  expect json.try_decode<Log>(saved.replace(`"id":2`, `"id":1`)) is none
  expect json.try_decode<Log>(saved.replace(`"unknown"`, `{"dated":5}`)) is none
}

test "a backup is refused if two questions in a letter share a number" {
  saved = json.encode(asked_and_answered())
  expect json.try_decode<Log>(saved.replace(`"number":2,"text"`, `"number":3,"text"`)) is not none
  expect json.try_decode<Log>(saved.replace(`"number":2,"text"`, `"number":1,"text"`)) is none
}

test "a backup is refused if two occasions share an id, or would when the next is added" {
  var log = Log("Danny")
  log.add_occasion("Birthday", 3, 25)
  log.add_occasion("Anniversary", 6, 10)
  saved = json.encode(log)
  expect json.try_decode<Log>(saved) == log
  expect json.try_decode<Log>(saved.replace(`"id":2`, `"id":1`)) is none
  expect json.try_decode<Log>(saved.replace(`"id":2`, `"id":3`)) is none
}

test "a record is changed or deleted by its id, and leaves the others of its day" {
  var log = log_with([ours(1, 100)], [call(110), call(110, had: [1]), call(110)])
  log.revise_talk(Talk { ..call(112), id: 4 })
  log.remove_talk(2)
  expect log.talks == [Talk { ..call(110, had: [1]), id: 3 }, Talk { ..call(112), id: 4 }]
  expect log.revise_talk(Talk { ..call(112), id: 2 }) fails NoSuchTalk {}
}

test "records read back, unless two share an id, and a log from before them has none" {
  talks = [call(105, had_not: [1], told_of: [2]), call(110, had: [1], ticks: [question(1, 1)])]
  log = log_with([ours(1, 100, asks: ["Boots?"]), theirs(2, 104)], talks)
  expect Log.from_backup(json.encode(log)) == log
  expect Log.from_backup(json.encode(log).replace(`"id":4`, `"id":3`)) is none
  expect Log.from_backup(`{"name":"Rosa","letters":[],"next_id":1}`) == Log("Rosa")
}

fn talked_over() -> Log {
  letters = [ours(1, 100, asks: ["Boots?", "Books?"]), ours(2, 101), theirs(3, 104, asks: ["Mom?"])]
  ticks = [question(1, 1), question(1, 2), question(3, 1)]
  talk = call(110, had: [1], had_not: [2], ticks: ticks, told_of: [3])
  log_with(letters, [talk, talk])
}

test "a deleted letter drops out of its records" {
  var log = talked_over()
  log.remove(1)
  rest = call(110, had_not: [2], ticks: [question(3, 1)], told_of: [3])
  expect log.talks == [Talk { ..rest, id: 4 }, Talk { ..rest, id: 5 }]
  log.remove(3)
  expect log.talks[1] == Talk { ..call(110, had_not: [2]), id: 5 }
}

test "a question that's reopened or taken out of its letter drops out of its records" {
  var log = talked_over()
  log.set_settled(question(1, 1), false)
  expect log.talks.all(
    talk => talk.ticks.map(it => it.question) == [question(1, 2), question(3, 1)]
  )
  log.revise(ours(1, 100, asks: ["Boots?"]))
  expect log.talks.all(talk => talk.ticks.map(it => it.question) == [question(3, 1)])
}

test "a record gives an arrival date only for as long as the letter has it" {
  letter = ours(1, 100, arrival: :dated(108))
  var log =
    log_with([letter], [Talk { ..call(110), marks: [Mark { letter: 1, word: :came_on(108) }] }])
  log.revise(Letter { ..letter, about: "The garden" })
  expect log.talks[0].marks[0].word == :came_on(108)
  log.revise(Letter { ..letter, arrival: if each(true, false) { :dated(107) } else { :unknown } })
  expect log.talks[0].marks[0].word == :had_come
}

// With the first guess, ours is missing after 14 + 7 + 14 days.
test "giving up on a letter that came back outlasts the return only if it was missing anyway" {
  (today, arrival) = each((135, Arrival.unknown), (136, Arrival.given_up))
  before = log_with([returned(ours(0, 100), 104, reason: "No stickers")], [])
  var log = copy before
  log.give_up(1, today)
  expect log.report(today).trips[0].is_given_up()
  expect log.letters[0].arrival == arrival
  log.look_again(1)
  expect log == before
}

test "giving up on an acknowledged letter that came back, and looking again, touch only its return" {
  letter = returned(ours(1, 100, arrival: each(Arrival.unknown, Arrival.given_up)), 104)
  before = each(
    log_with([letter, theirs(2, 110, mentions: [1])], []),
    log_with([letter], [call(110, had: [1])]),
  )

  var log = copy before
  log.give_up(1, 200)
  expect log.report(200).trips[0].is_given_up() and log.letters[0].arrival == letter.arrival
  log.look_again(1)
  expect log == before
}

test "a backup keeps a return, unless it's from before the letter or on one of theirs" {
  log = log_with([returned(ours(0, 100), 104, reason: "No stickers")], [])
  backup = json.encode(log)
  expect Log.from_backup(backup) == log
  expect Log.from_backup(backup.replace("104", "99")) is none
  expect Log.from_backup(backup.replace("outward", "homeward")) is none
}
