import ./clash { Clash }
import ./helpers { call, log_with, ours, question, theirs }

const today = 200

fn saved(draft: TalkDraft, log: Log) -> Log {
  var next = copy log
  _ = draft.save(edit next, today)
  next
}

// Has the draft say that the log's first letter came on this day.
fn dating(draft: TalkDraft, log: Log, day: Day) -> TalkDraft {
  mark = MarkField { letter: log.letters[0], has_come: true, arrived: to_date(day) }
  TalkDraft { ..draft, marks: [mark] }
}

fn why_not(draft: TalkDraft, log: Log, day: Day) -> BadArrival? {
  _ = saved(dating(draft, log, day), log) catch Refusal(refusal) {
    :bad_arrival(_, _, _, why) = refusal else fail refusal
    return why
  }

  none
}

fn telling(days: [Day]) -> TalkDraft {
  told = List.filled_by(days.size, number => ToldField { number, written: to_date(days[number]) })
  TalkDraft { ..TalkDraft(110), told }
}

test "a record needs only a date, which is no later than today" {
  log = Log("Rosa")
  expect saved(TalkDraft(200), log).talks == [Talk { id: 1, kind: :visit, day: 200 }]
  expect saved(TalkDraft(201), log) fails Refusal.in_the_future
  expect saved(TalkDraft { date: none }, log) fails Refusal.no_date
  expect saved(TalkDraft { date: Date.of(27, 1, 1) }, log) fails Refusal.unlikely_year
}

test "an arrival is from the letter's day to the record's" {
  log = log_with([ours(1, 100)], [])
  expect why_not(TalkDraft(110), log, 99) == :before_written
  expect why_not(TalkDraft(110), log, 111) == :after_talk
  day = each(100, 110)
  expect saved(dating(TalkDraft(110), log, day), log).letters[0].arrival == :dated(day)
}

test "a record can't give an arrival after anything else says that the letter had come" {
  log = each(
    log_with([ours(1, 100, arrival: :confirmed(105))], []),
    log_with([ours(1, 100), theirs(2, 105, mentions: [1])], []),
    log_with([ours(1, 100)], [call(105, had: [1])]),
  )

  expect why_not(TalkDraft(110), log, 105) is none
  expect why_not(TalkDraft(110), log, 106) == :after_word(105)
}

test "a record can correct the date that it gave, but can't clear it or change another's" {
  start = log_with([ours(1, 100)], [])
  log = saved(dating(TalkDraft(110), start, 108), start)
  draft = TalkDraft { ..TalkDraft.of(log.talks[0], log), date: to_date(115) }
  expect saved(dating(draft, log, 112), log).letters[0].arrival == :dated(112)
  expect saved(TalkDraft { ..draft, marks: [] }, log).letters == log.letters
  expect why_not(TalkDraft(115), log, 107) == :already_dated(108)
}

test "a letter that they tell of is awaited once, unless the log has one of theirs of that date" {
  log = log_with([ours(1, 100), theirs(2, 105, arrival: :dated(109))], [])
  after = saved(telling([100, 105, 100, 110]), log)
  expect after.letters == log.letters + [theirs(3, 100), theirs(4, 110)]
  expect after.talks[0].told_of == [3, 2, 4]
  expect saved(telling([111]), log) fails Clash { fault: :not_yet_written, .. }
}

test "a record with every part filled in is unchanged if it's opened and saved" {
  letters = [
    ours(1, 100, arrival: :dated(108), asks: ["Boots?"]),
    ours(2, 101),
    ours(3, 102),
    theirs(4, 105),
    theirs(5, 105),
  ]

  var talk = Talk { ..call(110, had: [2], had_not: [3], told_of: [5, 4]), note: "Cheerful" }
  talk.marks.push(Mark { letter: 1, word: :came_on(108) })
  talk.ticks.push(Tick { question: question(1, 1), answer: "Size 9" })
  log = log_with(letters, [talk])
  expect saved(TalkDraft.of(log.talks[0], log), log) == log
}

test "what's said of a letter or a question that has gone is dropped" {
  var log = log_with([ours(1, 100), ours(2, 100, asks: ["Boots?"])], [])
  var draft = dating(TalkDraft(110), log, 108)
  draft.ticks.push(TickField { letter: log.letters[1], number: 1 })
  log.remove(1)
  log.revise(ours(2, 100))
  expect saved(draft, log).talks == [Talk { id: 3, kind: :visit, day: 110 }]
}

test "a form isn't saved if its record, or a letter that it speaks of, has changed" {
  letters = [ours(1, 100), ours(2, 100, asks: ["Boots?"]), theirs(3, 100)]
  var log = log_with(letters, [call(110, had: [1], ticks: [question(2, 1)], told_of: [3])])
  draft = TalkDraft.of(log.talks[0], log)
  log.revise(Letter { ..letters[each(0..3)], written: 101 })
  expect saved(draft, log) fails Refusal.letter_changed(_)
  log.set_settled(question(2, 1), false)
  expect saved(draft, log) fails Refusal.changed_meanwhile
  log.remove_talk(4)
  expect saved(draft, log) fails NoSuchTalk {}
}

test "a letter is offered unless it's later, given up on, dated or known to have come by then" {
  letters = [
    ours(1, 110),
    ours(2, 111),
    ours(3, 100, arrival: :given_up),
    ours(4, 100, arrival: :dated(115)),
    ours(5, 100, arrival: :confirmed(110)),
    ours(6, 100, arrival: :confirmed(111)),
    ours(7, 100),
    ours(8, 100),
    theirs(9, 110, mentions: [7]),
  ]

  report = log_with(letters, [call(110, had: [8])]).report(today)
  expect TalkDraft(110).letters_offered(report).map(it => it.letter.id) == [6, 1]
  expect TalkDraft(109).letters_offered(report).map(it => it.letter.id) == [5, 6, 7, 8]
}

test "editing offers all that the record says, even once that's been unmarked" {
  letters = [ours(1, 100, arrival: :given_up), ours(2, 100, arrival: :dated(105), asks: ["Boots?"])]
  log = log_with(letters, [call(110, had: [2], had_not: [1], ticks: [question(2, 1)])])
  draft = TalkDraft { ..TalkDraft.of(log.talks[0], log), marks: [], ticks: [] }
  report = log.report(today)
  expect draft.letters_offered(report).size == 2
  expect draft.questions_offered(report, Set()).size == 1
}

// Our answer is guessed to land on day 202, so it's on the list for a visit up to that day.
test "a question is offered if it's listed for the next visit or for the record's day" {
  answer = ours(2, 195, answers: [question(1, 1)])
  report = log_with([theirs(1, 190, arrival: :dated(194), asks: ["Mom?"]), answer], []).report(205)
  (next_visit, day, count) = each((210, 202, 1), (210, 203, 0), (202, 203, 1), (202, 189, 0))
  listed = questions_listed(report, Agenda(report, next_visit), to_date(day))
  expect TalkDraft(day).questions_offered(report, listed).size == count
}
