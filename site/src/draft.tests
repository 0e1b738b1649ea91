import ./helpers { log_with, ours, question, returned, theirs }

const today = 200

fn received(written: Day) -> Draft {
  Draft { ..Draft(:homeward, today), written: to_date(written) }
}

fn opened(letter: Letter, letters: [Letter]) -> Draft { Draft.of(letter, log_with(letters, [])) }

// A letter of theirs that says which day one of ours came.
fn telling(written: Day, letter: Letter, arrived: Day) -> Draft {
  Draft { ..received(written), mentions: [Mention { letter, arrived: to_date(arrived) }] }
}

fn saved(draft: Draft, letters: [Letter] = []) -> List<Letter> {
  var log = log_with(letters, [])
  _ = draft.save(edit log, today)
  log.letters
}

test "a received letter is in hand, even if its arrival date is left blank" {
  expect saved(received(190)) == [theirs(1, 190, arrival: :dated(200))]
  expect saved(Draft { ..received(190), arrived: none })[0].arrival == :confirmed(200)
}

test "dates that can't be right are refused" {
  expect saved(Draft(:homeward, today)) fails Problem.no_written_date
  expect saved(received(201)) fails Problem.in_the_future
  expect saved(Draft { ..received(190), arrived: to_date(201) }) fails Problem.in_the_future
  expect saved(Draft { ..received(190), written: Date.of(27, 1, 1) }) fails Problem.unlikely_year
  expect saved(Draft {
    ..received(190),
    arrived: to_date(189),
  }) fails Problem.arrives_before_written

  expect saved(Draft { ..received(190), told_of: to_date(190) }) fails Problem.told_of_later_letter
}

test "a return is from the day the letter was written to today, and its reason goes with its date" {
  letters = [returned(ours(1, 190), 195, reason: "No stickers")]
  draft = opened(letters[0], letters)
  for day in [190, 200] {
    expect saved(
      Draft { ..draft, came_back: to_date(day), return_reason: " Tape " },
      letters: letters,
    ) == [returned(ours(1, 190), day, reason: "Tape")]
  }

  expect saved(Draft { ..draft, came_back: none }, letters: letters) == [ours(1, 190)]
  expect saved(
    Draft { ..draft, came_back: to_date(201) },
    letters: letters,
  ) fails Problem.in_the_future
  for early in [
    Draft { ..draft, came_back: to_date(189) },
    Draft { ..draft, written: to_date(196) },
  ] {
    expect saved(early, letters: letters) fails Problem.back_before_written
  }
}

test "a reply can give the day on which our letter came, if that's possible" {
  (sooner, later) = (ours(1, 180), ours(1, 191))
  expect saved(telling(190, sooner, 190), letters: [sooner])[0].arrival == :dated(190)
  expect saved(telling(190, later, 190), letters: [later]) fails Problem.arrives_before_written
  expect saved(telling(189, sooner, 190), letters: [sooner]) fails Problem.read_too_soon(_, _)
}

test "a reply can't say that our letter came after another reply that mentions it" {
  letters = [ours(1, 180), theirs(2, 185, arrival: :dated(187), mentions: [1])]
  expect saved(telling(190, letters[0], 188), letters: letters) fails Problem.read_too_soon(_, _)
}

test "clearing a wrong arrival date leaves their letter in hand, and ours unheard of" {
  letters = [theirs(1, 100, arrival: :dated(105)), ours(2, 100, arrival: :dated(105))]
  cleared = letters.map(letter => Draft { ..opened(letter, letters), arrived: none })
  expect saved(cleared[0], letters: letters)[0].arrival == :confirmed(200)
  expect saved(cleared[1], letters: letters)[1].arrival == :unknown
}

test "a letter can't be moved to after the reply that mentions it" {
  letters = [ours(1, 180), theirs(2, 190, mentions: [1])]
  expect saved(
    Draft { ..opened(letters[0], letters), written: to_date(191) },
    letters: letters,
  ) fails Problem.read_too_soon(_, _)
}

test "redating a letter doesn't say that it arrived on the day it was written" {
  letters = [ours(1, 90, arrival: :confirmed(100))]
  draft = opened(letters[0], letters)
  expect saved(Draft { ..draft, written: to_date(100) }, letters: letters)[0].arrival
    == :confirmed(100)
  expect saved(Draft { ..draft, written: to_date(105) }, letters: letters)[0].arrival
    == :confirmed(200)
}

test "a letter that's spoken of is awaited once, and filled in when it comes" {
  first = saved(Draft { ..received(190), told_of: to_date(180) })
  expect first == [theirs(1, 180), theirs(2, 190, arrival: :dated(200), mentions: [1])]
  expect saved(Draft { ..received(195), told_of: to_date(180) }, letters: first).size == 3
  expect saved(received(180), letters: first) == [theirs(1, 180, arrival: :dated(200)), first[1]]
}

test "a letter that was given the date of the one it speaks of can be put right" {
  letters = [theirs(1, 180, arrival: :dated(200))]
  draft = Draft { ..opened(letters[0], letters), written: to_date(190), told_of: to_date(180) }
  expect saved(draft, letters: letters)
    == [theirs(1, 190, arrival: :dated(200), mentions: [2]), theirs(2, 180)]
}

test "what had been heard of an awaited letter is kept when it comes" {
  heard = theirs(3, 180, mentions: [1], answers: [question(1, 1)], asks: ["Mom?", "Dog?"])
  letters = [ours(1, 100, asks: ["Boots?"]), ours(2, 110), Letter { ..heard, about: "News" }]
  var draft = received(180)
  draft.set_mentions([letters[1], letters[0]])
  draft.questions[0].text = "Car?"
  draft.add_question()
  draft.questions[1].text = "Dog?"
  whole = theirs(3, 180, arrival: :dated(200), mentions: [1, 2], answers: [question(1, 1)], asks: [
    "Mom?", "Dog?", "Car?",
  ])

  expect saved(draft, letters: letters) == letters[..2] + [Letter { ..whole, about: "News" }]
}

test "an answer brings its mention, and goes with it" {
  var draft = received(190)
  draft.set_answered(ours(1, 180), 1, true)
  draft.set_answered(ours(1, 180), 2, true)
  expect draft.mentions == [Mention { letter: ours(1, 180), is_from_tick: true }]
  draft.set_mentions([])
  expect draft.answers.is_empty()
}

test "taking out one mention keeps the answers to the other letters" {
  var draft = received(190)
  draft.set_answered(ours(1, 180), 1, true)
  draft.set_answered(ours(2, 180), 1, true)
  draft.set_mentions([ours(2, 180)])
  expect draft.answers == [question(2, 1)]
}

test "a question put in place of an answered one isn't answered" {
  letters = [
    ours(1, 180, asks: ["Boots?"]),
    theirs(2, 190, mentions: [1], answers: [question(1, 1)]),
  ]
  var draft = opened(letters[0], letters)
  draft.questions.clear()
  draft.add_question()
  draft.questions[0].text = " Books? "
  after = saved(draft, letters: letters)
  expect after[0].questions == [Question { number: 2, text: "Books?" }]
  expect after[1] == theirs(2, 190, mentions: [1])
}

test "a letter that's opened and saved is unchanged" {
  for arrival in [Arrival.unknown, :dated(185), :confirmed(195), :given_up] {
    letters = [theirs(1, 180, arrival: arrival, asks: ["Boots?"]), ours(2, 150)]
    expect saved(opened(letters[0], letters), letters: letters) == letters
  }
}

test "a letter with every part filled in is unchanged if it's opened and saved" {
  earlier = [1, 2, 3].map(id => theirs(id, 150 + id, arrival: :dated(160), asks: ["Mom?"]))
  card = Letter {
    ..ours(4, 170, arrival: :dated(180), mentions: [3, 1, 2], answers: [question(2, 1)]),
    about: "Birthday card",
    questions: [Question { number: 5, text: "Boots?", is_settled: true }],
    card_for: CardFor { occasion: 9, day: 185 },
    came_back: Return { day: 182, reason: "No glitter", is_given_up: true },
  }

  letters = earlier.list() + [card, theirs(5, 190, mentions: [4], answers: [question(4, 5)])]
  expect saved(opened(card, letters), letters: letters) == letters
}

test "a mention that a backup repeats is in the form once" {
  draft = opened(theirs(3, 190, mentions: [2, 1, 2]), [ours(1, 170), ours(2, 180)])
  expect draft.mentions.map(it => it.letter.id) == [2, 1]
}

test "a mention of a letter that has gone is dropped, so it can't acknowledge a later one" {
  var draft = received(190)
  draft.set_answered(ours(2, 180), 1, true)
  expect saved(draft) == [theirs(1, 190, arrival: :dated(200))]
}

test "the arrival date of a letter that has gone isn't given to the letter that takes its id" {
  expect saved(telling(190, ours(1, 180), 192)) == [theirs(1, 190, arrival: :dated(200))]
}

test "an answer to a question that has gone is dropped, so it can't close a later one" {
  var draft = received(190)
  asking = ours(1, 180, asks: ["Boots?"])
  draft.set_answered(asking, 1, true)
  draft.set_answered(asking, 2, true)
  expect saved(draft, letters: [asking])[1].answers == [question(1, 1)]
}

type Place = Int where 0 <= it <= 3
type Move = add | remove(Place) | blank(Place) | save_and_reopen

test "however its questions are edited, a letter saves them, and only the answered one is answered" (
  moves: List<Move>,
) {
  answering = theirs(2, 190, mentions: [1], answers: [question(1, 2)])
  var log = log_with([ours(1, 180, asks: ["Mom?", "Boots?"]), answering], [])
  var draft = Draft.of(log.letters[0], log)
  for i, move in moves + [Move.save_and_reopen] {
    match move {
      :add => {
        draft.add_question()
        draft.questions[draft.questions.size - 1].text = "Question {i}?"
      }
      :remove(at) if at < draft.questions.size => _ = draft.questions.remove(at)
      :blank(at) if at < draft.questions.size => draft.questions[at].text = " "
      :save_and_reopen => {
        _ = draft.save(edit log, today)
        questions = log.letters[0].questions
        expect questions == draft.questions.filter(it => not it.text.is_blank())
        expect log.letters[1].answers
          == questions.filter(it => it.text == "Boots?").map(it => question(1, it.number))
        draft = Draft.of(log.letters[0], log)
      }
      else => {}
    }
  }
}

type Asker = Int where 1 <= it <= 2
type Number = Int where 1 <= it <= 2
type Touch = toggle(Asker, Number) | choose_or_remove(Asker) | date(Asker, is_entered: Bool)

// What the reply says of letter 1 when its form opens. Only a backup has an answer and no mention.
type Opened = nothing | mention | answer | bare_answer

fn open_reply(start: Opened, askers: [Letter]) -> Draft {
  letter = theirs(
    3,
    190,
    mentions: if start is :mention | :answer { [1] } else { [] },
    answers: if start is :answer | :bare_answer { [question(1, 1)] } else { [] },
  )

  opened(letter, askers + [letter])
}

test "a form mentions what's ticked and what the family wanted, and a tick can always be taken back" (
  start: Opened,
  touches: List<Touch>,
) {
  askers = [1, 2].map(id => ours(id, 180, asks: ["Books?", "Socks?"]))
  var draft = open_reply(start, askers)
  var wanted = Set.of(draft.mentions.map(it => it.letter.id))
  for touch in touches {
    match touch {
      :toggle(id, number) => {
        is_dated = draft.mentions.any(it => it.letter.id == id and it.arrived is not none)
        draft.set_answered(askers[id - 1], number, not draft.answers.has(question(id, number)))
        if is_dated and not draft.answers.any(it => it.letter == id) { wanted.add(id) }
      }
      :choose_or_remove(id) => {
        others = draft.mentions.map(it => it.letter).filter(it => it.id != id)
        if draft.does_mention(id) { _ = wanted.swap_remove(id) } else { wanted.add(id) }
        draft.set_mentions(if wanted.has(id) { others + [askers[id - 1]] } else { others })
      }
      :date(id, is_entered) => for edit mention in draft.mentions {
        if mention.letter.id == id {
          mention.arrived = if is_entered { to_date(185) } else { none }
        }
      }
    }

    for asker in askers {
      is_ticked = draft.answers.any(it => it.letter == asker.id)
      if not (is_ticked and start == :bare_answer) {
        expect draft.does_mention(asker.id) == (is_ticked or wanted.has(asker.id))
      }

      for number in 1..=2 {
        if draft.answers.has(question(asker.id, number)) { continue }
        var tried = copy draft
        for is_answered in [true, false] { tried.set_answered(asker, number, is_answered) }
        expect tried == draft
      }
    }
  }
}
