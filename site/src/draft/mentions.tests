import ../helpers { ours, question, theirs }

test "an answer brings its mention, and goes with it" {
  var draft = received(190)
  draft.set_answered(ours(1, 180), 1, true)
  draft.set_answered(ours(1, 180), 2, true)
  expect draft.mentions == [Mention { letter: ours(1, 180), is_from_tick: true }]
  draft.set_mentions([])
  expect draft.answers.is_empty()
}

test "taking out one mention keeps the answers to the other letters" {
  var draft = received(190)
  draft.set_answered(ours(1, 180), 1, true)
  draft.set_answered(ours(2, 180), 1, true)
  draft.set_mentions([ours(2, 180)])
  expect draft.answers == [question(2, 1)]
}

type Asker = Int where 1 <= it <= 2
type Number = Int where 1 <= it <= 2
type Touch = toggle(Asker, Number) | choose_or_remove(Asker) | date(Asker, is_entered: Bool)

// What the reply says of letter 1 when its form opens. Only a backup has an answer and no mention.
type Opened = nothing | mention | answer | bare_answer

fn open_reply(start: Opened, askers: [Letter]) -> Draft {
  letter = theirs(
    3,
    190,
    mentions: if start is :mention | :answer { [1] } else { [] },
    answers: if start is :answer | :bare_answer { [question(1, 1)] } else { [] },
  )

  opened(letter, askers + [letter])
}

test "a form mentions what's ticked and what the family wanted, and a tick can always be taken back" (
  start: Opened,
  touches: List<Touch>,
) {
  askers = [1, 2].map(id => ours(id, 180, asks: ["Books?", "Socks?"]))
  var draft = open_reply(start, askers)
  var wanted = Set.of(draft.mentions.map(it => it.letter.id))
  for touch in touches {
    match touch {
      :toggle(id, number) => {
        is_dated = draft.mentions.any(it => it.letter.id == id and it.arrived is not none)
        draft.set_answered(askers[id - 1], number, not draft.answers.has(question(id, number)))
        if is_dated and not draft.answers.any(it => it.letter == id) { wanted.add(id) }
      }
      :choose_or_remove(id) => {
        others = draft.mentions.map(it => it.letter).filter(it => it.id != id)
        if draft.does_mention(id) { _ = wanted.swap_remove(id) } else { wanted.add(id) }
        draft.set_mentions(if wanted.has(id) { others + [askers[id - 1]] } else { others })
      }
      :date(id, is_entered) => for edit mention in draft.mentions {
        if mention.letter.id == id {
          mention.arrived = if is_entered { to_date(185) } else { none }
        }
      }
    }

    for asker in askers {
      is_ticked = draft.answers.any(it => it.letter == asker.id)
      if not (is_ticked and start == :bare_answer) {
        expect draft.does_mention(asker.id) == (is_ticked or wanted.has(asker.id))
      }

      for number in 1..=2 {
        if draft.answers.has(question(asker.id, number)) { continue }
        var tried = copy draft
        for is_answered in [true, false] { tried.set_answered(asker, number, is_answered) }
        expect tried == draft
      }
    }
  }
}
