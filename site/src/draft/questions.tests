// Changing a letter's questions, and rewording answered ones. Today is March 1, 2027.
import test_tabs { BrowserTab, css, open_tab }
import ../helpers {
  begin_reply, call, choose, log_with, ours, progress, question, send, start_own_log, theirs,
}

// Our letter of Feb 1 asks this, and Rosa has answered. Leaves its form open.
fn edit_answered(asks: Str) -> BrowserTab {
  tab = start_own_log()
  send(tab, "2027-02-01", asks: asks)
  begin_reply(tab, "2027-02-12", "2027-02-17")
  tab.click(asks)
  tab.click("Save letter")
  choose(tab, "Your letter of Feb 1")
  tab.click("Edit")
  tab
}

test "a mended question isn't saved until it's called the same one, and is then still answered"
    with test_tabs {
  tab = edit_answered("Did the bokos come?")
  tab.type("Question 1", "Did the books come?")
  tab.click("Save letter")
  expect tab.texts(css("#details .question .quote")) == ["Did the bokos come?"]
  expect tab.texts(css("footer .alert"))
    == ["Say whether “Did the books come?” is the same question or a new one."]

  tab.click("It’s the same question")
  tab.click("Save letter")
  expect tab.texts(css("#details .question .quote")) == ["Did the books come?"]
  expect tab.texts(css("#details .badge")) == ["Answered"]
  expect tab.count(css("#ask")) == 0
}

test "a new question that's typed over an answered one is raised at the visit" with test_tabs {
  tab = edit_answered("Did the books come?")
  tab.type("Question 1", "When is your hearing?")
  tab.click("Save letter")
  expect tab.texts(css("#details .question .quote")) == ["Did the books come?"]

  tab.click("It’s a new question")
  tab.click("Save letter")
  expect tab.texts(css("#visit h3")) == ["Ask Rosa"]
  expect tab.texts(css("#ask .quote")) == ["When is your hearing?"]
  expect tab.texts(css("#ask .badge")) == ["Overlooked"]
  expect progress(tab) == ["Had arrived by Feb 12."]
  expect tab.is_visible("Nothing seems to be missing.")
}

test "the form asks again if the words are changed after it's been told" with test_tabs {
  tab = edit_answered("Did the bokos come?")
  tab.type("Question 1", " Did the bokos come?  ")
  expect tab.count(css(".same-or-new")) == 0
  tab.type("Question 1", "Did the books come?")
  expect tab.texts(css(".same-or-new legend"))
    == ["This was “Did the bokos come?”, which has been answered."]
  tab.click("It’s a new question")
  tab.click("It’s the same question")
  expect tab.is_checked("It’s the same question") and not tab.is_checked("It’s a new question")

  tab.type("Question 1", "When is your hearing?")
  expect not tab.is_checked("It’s the same question") and not tab.is_checked("It’s a new question")
  tab.click("Save letter")
  expect tab.texts(css("#details .question .quote")) == ["Did the bokos come?"]
}

test "the form asks whether a settled question that's retyped is the same or new" with test_tabs {
  tab = start_own_log()
  send(tab, "2027-02-27", asks: "Boots?")
  for label in ["Mark settled: Boots?", "Edit"] { tab.click(label) }
  tab.type("Question 1", "Books?")
  expect tab.texts(css(".same-or-new legend")) == ["This was “Boots?”, which has been settled."]
  for label in ["It’s a new question", "Save letter"] { tab.click(label) }
  expect tab.texts(css("#ask .quote")) == ["Books?"]
}

test "the form asks about a retyped question that another tab has answered since it was opened"
    with test_tabs {
  tab = start_own_log()
  send(tab, "2027-02-01", asks: "Boots?")
  tab.click("Edit")
  tab.type("Question 1", "Books?")
  expect tab.count(css(".same-or-new")) == 0

  other = open_tab("/")
  begin_reply(other, "2027-02-12", "2027-02-17")
  for label in ["Boots?", "Save letter"] { other.click(label) }
  tab.click("Save letter")
  expect tab.texts(css("#details .question .quote")) == ["Boots?"]
  for label in ["It’s a new question", "Save letter"] { tab.click(label) }
  expect other.texts(css("#ask .quote")) == ["Books?"]
}

test "a question can be called new in the same edit that joins its letter to another" {
  letters = [
    theirs(1, 100, arrival: :dated(105), asks: ["Dog?"]),
    theirs(2, 101, asks: ["Mom?"]),
    ours(3, 110, mentions: [1, 2], answers: [question(1, 1), question(2, 1)]),
  ]

  var log = log_with(letters, [])
  var draft = Draft { ..Draft.of(log.letters[1], log), written: to_date(100) }
  draft.questions[0].text = "Car?"
  draft.set_same_question(copy draft.questions[0], false)
  _ = draft.save(edit log, 120)
  expect log.letters == [
    theirs(1, 100, arrival: :dated(105), asks: ["Dog?", "Car?"]),
    ours(3, 110, mentions: [1], answers: [question(1, 1)]),
  ]
}

type Typed = nothing | spaces | blank | other_words
type Told = nothing | same | new | same_of_earlier_words
data Row { is_answered: Bool, is_settled: Bool, typed: Typed, told: Told }

test "however questions are retyped, each is closed only by what was said of it" (
  a: Row,
  b: Row,
  c: Row,
  is_ours: Bool,
) {
  rows = [a, b, c]
  var asking = ours(1, 100, arrival: :dated(105), asks: ["Old 0?", "Old 1?", "Old 2?"])
  var reply = theirs(2, 110, arrival: :dated(115), mentions: [1])
  if not is_ours { (asking.direction, reply.direction) = (:homeward, :outward) }
  for i, row in rows {
    asking.questions[i].is_settled = row.is_settled
    if row.is_answered { reply.answers.push(question(1, i + 1)) }
  }

  var log = log_with([asking, reply], [])
  var draft = Draft.of(asking, log)

  // Each question that should be saved, with whether it's settled and whether it's answered.
  var kept = List<(Text, Bool, Bool)>(), added = List<(Text, Bool, Bool)>(), is_refused = false
  for i, row in rows {
    words = if row.typed == :other_words { "New {i}?" } else { "Old {i}?" }
    draft.questions[i].text = match row.typed {
      :nothing | :other_words => words
      :spaces => "\u{a0}{words} "
      :blank => " "
    }

    if row.told != :nothing {
      text = if row.told == :same_of_earlier_words { "Ol {i}?" } else { words }
      draft.rewordings.push(Rewording { number: i + 1, text, is_same: row.told != :new })
    }

    if row.typed == :blank { continue }
    is_asked = row.typed == :other_words and (row.is_answered or row.is_settled)
    if not is_asked or row.told == :same {
      kept.push((words, row.is_settled, row.is_answered))
    } else if row.told == :new {
      added.push((words, false, false))
    } else {
      is_refused = true
    }
  }

  if is_refused {
    expect draft.save(edit log, 120) fails Refusal.same_or_new(_)
    return
  }

  _ = draft.save(edit log, 120)
  answers = log.letters[1].answers
  expect log.letters[0].questions.map(
    it => (it.text, it.is_settled, answers.has(question(1, it.number)))
  ) == kept + added
  expect answers.size == kept.count(it => it.2) and log.letters[1].mentions == [1]
}

test "a ticked question stays in its record if it's the same one, and leaves it for a new one" {
  var log = log_with([ours(1, 100, asks: ["Boots?"])], [call(110, ticks: [question(1, 1)])])
  var draft = Draft.of(log.letters[0], log)
  draft.questions[0].text = "Books?"
  expect draft.save(edit log, 120) fails Refusal.same_or_new(_)
  is_same = each(true, false)
  draft.set_same_question(copy draft.questions[0], is_same)
  _ = draft.save(edit log, 120)
  expect log.talks[0].ticks.is_empty() == not is_same
  expect log.report(120).threads[0].is_open() == not is_same
}

test "a question put in place of an answered one isn't answered" {
  letters = [
    ours(1, 180, asks: ["Boots?"]),
    theirs(2, 190, mentions: [1], answers: [question(1, 1)]),
  ]
  var draft = opened(letters[0], letters)
  draft.questions.clear()
  draft.add_question()
  draft.questions[0].text = " Books? "
  after = saved(draft, letters: letters)
  expect after[0].questions == [Question { number: 2, text: "Books?" }]
  expect after[1] == theirs(2, 190, mentions: [1])
}

type Place = Int where 0 <= it <= 3
type Move = add | remove(Place) | blank(Place) | save_and_reopen

test "however its questions are edited, a letter saves them, and only the answered one is answered" (
  moves: List<Move>,
) {
  answering = theirs(2, 190, mentions: [1], answers: [question(1, 2)])
  var log = log_with([ours(1, 180, asks: ["Mom?", "Boots?"]), answering], [])
  var draft = Draft.of(log.letters[0], log)
  for i, move in moves + [Move.save_and_reopen] {
    match move {
      :add => {
        draft.add_question()
        draft.questions[draft.questions.size - 1].text = "Question {i}?"
      }
      :remove(at) if at < draft.questions.size => _ = draft.questions.remove(at)
      :blank(at) if at < draft.questions.size => draft.questions[at].text = " "
      :save_and_reopen => {
        _ = draft.save(edit log, today)
        questions = log.letters[0].questions
        expect questions == draft.questions.filter(it => not it.text.is_blank())
        expect log.letters[1].answers
          == questions.filter(it => it.text == "Boots?").map(it => question(1, it.number))
        draft = Draft.of(log.letters[0], log)
      }
      else => {}
    }
  }
}
