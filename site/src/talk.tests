// What a record means for the report. Unless a test gives arrival dates, the outward delay is the
// first guess of 7 days, and 14 for a slow letter.
import ./helpers { call, log_with, ours, question, reply }
import ./letter { Arrival }
import ./trip { Trip }

type Days = Int where 0 <= it <= 20

test "“Had come” gives the same report as “It got there” on the first day that it was said" (
  said: List<Days>,
  replies: List<(Days, Bool)>,
) {
  arrival = each(Arrival.unknown, :given_up, :dated(110))
  var letters: List<Letter> = [ours(1, 100, arrival: arrival, asks: ["Boots?"]), ours(2, 100)]
  for (day, does_mention) in replies {
    letters.push(reply(0, 100 + day, mentions: if does_mention { [1] } else { [] }))
  }

  var pressed = log_with(letters, [])
  for day in said.sorted() { pressed.confirm(1, 100 + day) }
  recorded = log_with(letters, said.map(day => call(100 + day, had: [1])))
  expect recorded.report(150) == pressed.report(150)
}

test "the sooner of a record and “It got there” counts" {
  letter = ours(1, 100, arrival: :confirmed(110))
  expect as_heard([call(108, had: [1])], letter).arrival == :confirmed(108)
  expect as_heard([call(112, had: [1])], letter).arrival == :confirmed(110)
}

test "a ticked question is settled until its last record goes, and acknowledges nothing" {
  ticked = call(140, ticks: [question(1, 2)])
  var log = log_with([ours(1, 100, asks: ["Boots?", "Books?"])], [ticked, ticked])
  log.remove_talk(2)
  expect log.report(150).threads.map(it => it.standing) == [:undelivered, :settled]
  log.remove_talk(3)
  expect log.report(150).threads.map(it => it.standing) == [:undelivered, :undelivered]
}

// Our letter of day 100, which is said on each of these days not to have come.
fn denied(days: [Day], today: Day, arrival: Arrival = :unknown) -> Trip {
  talks = days.map(day => call(day, had_not: [1]))
  log_with([ours(1, 100, arrival: arrival)], talks).report(today).trips[0]
}

test "a letter that hadn't come is missing at once only if it was older than the slow figure" {
  expect denied([114], 114).status == :in_the_mail
  expect denied([115], 115).status is :missing(:had_not_come(_))
  expect denied([116, 118, 110], 150).status is :missing(:had_not_come(talk)) and talk.day == 118
  expect denied([115], 120, arrival: :given_up).status == :given_up
  expect denied([115], 120, arrival: :confirmed(118)).status == :had_by(118)
}

test "a letter that hadn't come before it was overdue is missing only once a reply has had time to come" {
  expect denied([114], 115).status == :awaiting_word
  expect denied([114], 135).status == :awaiting_word
  expect denied([114], 136).status == :missing(:no_word)
}

test "a letter that hadn't come lands no sooner than the next day, unless it's known to have come that very day" {
  expect denied([103], 120).landing == 107
  expect denied([112, 107], 120).landing == 113
  expect denied([112], 120, arrival: :confirmed(118)).landing == 113
  expect denied([112], 120, arrival: :confirmed(112)).landing == 112
  expect denied([112], 120, arrival: :dated(112)).landing == 112
}

test "a reply certainly crossed a letter that still hadn't come on a later day, and probably did if it's that day" {
  letters = [ours(1, 100), reply(2, 111), reply(3, 112), reply(4, 113)]
  report = log_with(letters, [call(112, had_not: [1])]).report(120)
  expect report.crossings.map(it => (it.homeward.letter.id, it.is_certain))
    == [(2, true), (3, false)]
  expect report.delays == log_with(letters, []).report(120).delays
}

test "a reply from before a day when a letter hadn't come isn't blamed, even if a backup has it mention the letter" {
  letters = [ours(1, 100, asks: ["Boots?"]), reply(2, 105, mentions: [1]), reply(3, 112)]
  report = log_with(letters, [call(112, had_not: [1])]).report(120)
  expect report.threads[0].standing == :overlooked(letters[2])
}
