import ./helpers { log_with, ours, question, returned, theirs }

const today = 200

fn received(written: Day) -> Draft {
  Draft { ..Draft(:homeward, today), written: to_date(written) }
}

fn opened(letter: Letter, letters: [Letter]) -> Draft { Draft.of(letter, log_with(letters, [])) }

// A letter of theirs that says which day one of ours came.
fn telling(written: Day, letter: Letter, arrived: Day) -> Draft {
  Draft { ..received(written), mentions: [Mention { letter, arrived: to_date(arrived) }] }
}

fn saved(draft: Draft, letters: [Letter] = []) -> List<Letter> {
  var log = log_with(letters, [])
  _ = draft.save(edit log, today)
  log.letters
}

test "a received letter is in hand, even if its arrival date is left blank" {
  expect saved(received(190)) == [theirs(1, 190, arrival: :dated(200))]
  expect saved(Draft { ..received(190), arrived: none })[0].arrival == :confirmed(200)
}

test "dates that can't be right are refused" {
  expect saved(Draft(:homeward, today)) fails Refusal.no_date
  expect saved(received(201)) fails Refusal.in_the_future
  expect saved(Draft { ..received(190), arrived: to_date(201) }) fails Refusal.in_the_future
  expect saved(Draft { ..received(190), written: Date.of(27, 1, 1) }) fails Refusal.unlikely_year
  expect saved(Draft {
    ..received(190),
    arrived: to_date(189),
  }) fails Refusal.arrives_before_written

  expect saved(Draft { ..received(190), told_of: to_date(190) }) fails Refusal.told_of_later_letter
}

test "a return is from the day the letter was written to today, and its reason goes with its date" {
  letters = [returned(ours(1, 190), 195, reason: "No stickers")]
  draft = opened(letters[0], letters)
  for day in [190, 200] {
    expect saved(
      Draft { ..draft, came_back: to_date(day), return_reason: " Tape " },
      letters: letters,
    ) == [returned(ours(1, 190), day, reason: "Tape")]
  }

  expect saved(Draft { ..draft, came_back: none }, letters: letters) == [ours(1, 190)]
  expect saved(
    Draft { ..draft, came_back: to_date(201) },
    letters: letters,
  ) fails Refusal.in_the_future
  for early in [
    Draft { ..draft, came_back: to_date(189) },
    Draft { ..draft, written: to_date(196) },
  ] {
    expect saved(early, letters: letters) fails Refusal.back_before_written
  }
}

test "a reply can give the day on which our letter came, if that's possible" {
  (sooner, later) = (ours(1, 180), ours(1, 191))
  expect saved(telling(190, sooner, 190), letters: [sooner])[0].arrival == :dated(190)
  expect saved(telling(190, later, 190), letters: [later]) fails Refusal.arrives_before_written
  expect saved(telling(189, sooner, 190), letters: [sooner]) fails Refusal.read_too_soon(_, _)
}

test "a reply can't say that our letter came after another reply that mentions it" {
  letters = [ours(1, 180), theirs(2, 185, arrival: :dated(187), mentions: [1])]
  expect saved(telling(190, letters[0], 188), letters: letters) fails Refusal.read_too_soon(_, _)
}

test "clearing a wrong arrival date leaves their letter in hand, and ours unheard of" {
  letters = [theirs(1, 100, arrival: :dated(105)), ours(2, 100, arrival: :dated(105))]
  cleared = letters.map(letter => Draft { ..opened(letter, letters), arrived: none })
  expect saved(cleared[0], letters: letters)[0].arrival == :confirmed(200)
  expect saved(cleared[1], letters: letters)[1].arrival == :unknown
}

test "a letter can't be moved to after the reply that mentions it" {
  letters = [ours(1, 180), theirs(2, 190, mentions: [1])]
  expect saved(
    Draft { ..opened(letters[0], letters), written: to_date(191) },
    letters: letters,
  ) fails Refusal.read_too_soon(_, _)
}

test "redating a letter doesn't say that it arrived on the day it was written" {
  letters = [ours(1, 90, arrival: :confirmed(100))]
  draft = opened(letters[0], letters)
  expect saved(Draft { ..draft, written: to_date(100) }, letters: letters)[0].arrival
    == :confirmed(100)
  expect saved(Draft { ..draft, written: to_date(105) }, letters: letters)[0].arrival
    == :confirmed(200)
}

test "a letter that's opened and saved is unchanged" {
  for arrival in [Arrival.unknown, :dated(185), :confirmed(195), :given_up] {
    letters = [theirs(1, 180, arrival: arrival, asks: ["Boots?"]), ours(2, 150)]
    expect saved(opened(letters[0], letters), letters: letters) == letters
  }
}

test "a letter with every part filled in is unchanged if it's opened and saved" {
  earlier = [1, 2, 3].map(id => theirs(id, 150 + id, arrival: :dated(160), asks: ["Mom?"]))
  card = Letter {
    ..ours(4, 170, arrival: :dated(180), mentions: [3, 1, 2], answers: [question(2, 1)]),
    about: "Birthday card",
    questions: [Question { number: 5, text: "Boots?", is_settled: true }],
    card_for: CardFor { occasion: 9, day: 185 },
    came_back: Return { day: 182, reason: "No glitter", is_given_up: true },
  }

  letters = earlier.list() + [card, theirs(5, 190, mentions: [4], answers: [question(4, 5)])]
  expect saved(opened(card, letters), letters: letters) == letters
}

test "a mention that a backup repeats is in the form once" {
  draft = opened(theirs(3, 190, mentions: [2, 1, 2]), [ours(1, 170), ours(2, 180)])
  expect draft.mentions.map(it => it.letter.id) == [2, 1]
}

test "a mention of a letter that has gone is dropped, so it can't acknowledge a later one" {
  var draft = received(190)
  draft.set_answered(ours(2, 180), 1, true)
  expect saved(draft) == [theirs(1, 190, arrival: :dated(200))]
}

test "the arrival date of a letter that has gone isn't given to the letter that takes its id" {
  expect saved(telling(190, ours(1, 180), 192)) == [theirs(1, 190, arrival: :dated(200))]
}

test "an answer to a question that has gone is dropped, so it can't close a later one" {
  var draft = received(190)
  asking = ours(1, 180, asks: ["Boots?"])
  draft.set_answered(asking, 1, true)
  draft.set_answered(asking, 2, true)
  expect saved(draft, letters: [asking])[1].answers == [question(1, 1)]
}
