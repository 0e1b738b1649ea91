// What a record means for the report. Unless a test gives arrival dates, the outward delay is the
// first guess of 7 days, and 14 for a slow letter.
import ./helpers { call, log_with, ours, question, theirs }
import ./letter { Arrival }

fn reply(id: Int, written: Day, mentions: List<Int> = []) -> Letter {
  theirs(id, written, arrival: :dated(written + 4), mentions: mentions)
}

type Days = Int where 0 <= it <= 20

test "“Had come” gives the same report as “It got there” on the first day that it was said" (
  said: List<Days>,
  replies: List<(Days, Bool)>,
) {
  arrival = each(Arrival.unknown, :given_up, :dated(110))
  var letters: List<Letter> = [ours(1, 100, arrival: arrival, asks: ["Boots?"]), ours(2, 100)]
  for (day, does_mention) in replies {
    letters.push(reply(0, 100 + day, mentions: if does_mention { [1] } else { [] }))
  }

  var pressed = log_with(letters, [])
  for day in said.sorted() { pressed.confirm(1, 100 + day) }
  recorded = log_with(letters, said.map(day => call(100 + day, had: [1])))
  expect recorded.report(150) == pressed.report(150)
}

test "the sooner of a record and “It got there” counts" {
  letter = ours(1, 100, arrival: :confirmed(110))
  expect as_heard([call(108, had: [1])], letter).arrival == :confirmed(108)
  expect as_heard([call(112, had: [1])], letter).arrival == :confirmed(110)
}

test "a ticked question is settled until its last record goes, and acknowledges nothing" {
  ticked = call(140, ticks: [question(1, 2)])
  var log = log_with([ours(1, 100, asks: ["Boots?", "Books?"])], [ticked, ticked])
  log.remove_talk(2)
  expect log.report(150).threads.map(it => it.standing) == [:undelivered, :settled]
  log.remove_talk(3)
  expect log.report(150).threads.map(it => it.standing) == [:undelivered, :undelivered]
}
