import ./calendar { to_date }
import ./draft { Draft, Mention }
import ./helpers { call, log_with, ours, question, theirs }

const today = 200

fn refusal(draft: Draft, log: Log) -> Fault? {
  var next = copy log
  _ = draft.save(edit next, today) catch Clash(clash) { return clash.fault }
  none
}

fn reply_draft(written: Day, mention: Mention) -> Draft {
  Draft { ..Draft(:homeward, today), written: to_date(written), mentions: [mention] }
}

test "the letter form can't say that a letter came before a day when it hadn't" {
  letter = ours(1, 100)
  log = log_with([letter, theirs(2, 120, mentions: [1])], [call(110, had_not: [1])])
  day = each(109, 110)
  draft = each(
    Draft { ..Draft.of(letter, log), arrived: to_date(day) },
    Draft { ..Draft.of(log.letters[1], log), written: to_date(day) },
    reply_draft(day, Mention { letter }),
    reply_draft(115, Mention { letter, arrived: to_date(day) }),
  )

  expect refusal(draft, log) == if day == 109 { some(Fault.known_by(109)) } else { none }
}

test "the letter form can't move a letter to after a record that refers to it in any way" {
  letters = [ours(1, 100), ours(2, 100), ours(3, 100, asks: ["Boots?"]), theirs(4, 100)]
  talk = call(110, had: [1], had_not: [2], ticks: [question(3, 1)], told_of: [4])
  log = log_with(letters, [talk])
  draft = Draft.of(letters[each(0..4)], log)
  expect refusal(Draft { ..draft, written: to_date(110) }, log) is none
  expect refusal(Draft { ..draft, written: to_date(111) }, log) == :not_yet_written
}

test "an arrival date wins over a record that it had come sooner, as over “It got there”" {
  log = log_with([ours(1, 100)], [call(110, had: [1])])
  expect refusal(Draft { ..Draft.of(log.letters[0], log), arrived: to_date(115) }, log) is none
}

test "an arrival date doesn't hide that two records contradict each other" {
  log = log_with(
    [ours(1, 100, arrival: :dated(115))],
    [call(110, had: [1]), call(112, had_not: [1])],
  )
  expect find_fault(log, log.talks[1], log.letters[0]) == :known_by(110)
}

test "a contradiction that came in a backup doesn't block the form" {
  log = log_with([ours(1, 100)], [call(90, had: [1])])
  expect refusal(Draft(:outward, today), log) is none
}
