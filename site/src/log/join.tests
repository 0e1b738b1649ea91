// Correcting a date can show that two letters of theirs are one. Today is March 1, 2027.
import test_tabs { BrowserTab, css, open_tab, role }
import ../calendar { to_date }
import ../draft { Draft }
import ../helpers {
  begin_reply, call, choose, log_with, missing, ours, progress, question, start_own_log, theirs,
}
import ../letter { Arrival }
import ../refusal { Refusal }

// Rosa's letter of Jan 10 is awaited. It has come, but was logged as Jan 11, and we've answered it.
fn start_with_mistyped_letter() -> BrowserTab {
  tab = start_own_log()
  begin_reply(tab, "2027-01-20", "2027-01-25")
  tab.type("If it speaks of an earlier letter from Rosa, that one’s date", "2027-01-10")
  tab.click("Save letter")
  begin_reply(tab, "2027-01-11", "2027-01-27")
  tab.type("Question 1", "How is Mom?")
  tab.click("Save letter")
  tab.click("We sent a letter")
  tab.type("Written on", "2027-02-01")
  tab.click("How is Mom?")
  tab.click("Save letter")
  tab
}

fn redate(tab: BrowserTab, title: Str, written: Str) {
  choose(tab, title)
  tab.click("Edit")
  tab.type("Written on", written)
}

fn expect_one_letter(tab: BrowserTab, title: Str, arrival: Str) {
  expect tab.count(css(".flight.homeward")) == 2 and tab.is_visible("Nothing seems to be missing.")
  expect tab.texts(css("#details h2")) == [title]
  expect progress(tab) == [arrival]
  expect tab.texts(css("#details .connection"))
    == ["Mentioned in Rosa’s letter of Jan 20", "Mentioned in your letter of Feb 1"]
  expect tab.texts(css("#details .question .quote")) == ["How is Mom?"]
  expect tab.texts(css("#details .badge")) == ["Answered"]
}

test "a letter that's corrected to an awaited one's date is that letter, until Undo"
    with test_tabs {
  tab = start_with_mistyped_letter()
  redate(tab, "Rosa’s letter of Jan 11", "2027-01-10")
  expect tab.texts(css("form .alert"))
    == ["Rosa’s letter of Jan 10 is already in the log. Saving will join the two into one letter."]
  tab.click("Save letter")
  expect_one_letter(tab, "Rosa’s letter of Jan 10", "Arrived Jan 27, after 17 days.")

  tab.click("Undo")
  expect tab.count(css(".flight.homeward")) == 3
  expect missing(tab) == ["Rosa’s letter of Jan 10"]
}

test "an awaited letter that's corrected to the date of one that has come is joined to it"
    with test_tabs {
  tab = start_with_mistyped_letter()
  redate(tab, "Rosa’s letter of Jan 10", "2027-01-11")
  tab.click("Save letter")
  expect_one_letter(tab, "Rosa’s letter of Jan 11", "Arrived Jan 27, after 16 days.")
}

test "the form speaks of joining only while it would, and refuses dates that then clash"
    with test_tabs {
  tab = start_with_mistyped_letter()
  redate(tab, "Rosa’s letter of Jan 11", "2027-01-20")
  expect tab.count(css("form .alert")) == 0

  // The letter of Jan 20 can't have spoken of one that was written on Jan 21.
  tab.type("Written on", "2027-01-21")
  tab.click("Save letter")
  redate(tab, "Rosa’s letter of Jan 10", "2027-01-20")
  expect tab.count(css("form .alert")) == 0
  tab.type("Written on", "2027-01-21")
  tab.click("Save letter")
  expect tab.texts(css("footer .alert")) == [
    "Rosa’s letter of Jan 20 can’t mention Rosa’s letter of Jan 21, which hadn’t been written yet.",
  ]
  expect tab.count(css(".flight.homeward")) == 3
}

test "a form in another tab doesn't lose its answer to a letter that's been joined" with test_tabs {
  tab = start_with_mistyped_letter()
  other = open_tab("/")
  other.click("We sent a letter")
  other.type("Letters it mentions", "jan 11")
  other.click(role(:option, "Rosa’s letter of Jan 11"))
  other.click("How is Mom?")
  redate(tab, "Rosa’s letter of Jan 10", "2027-01-11")
  tab.click("Save letter")
  other.click("Save letter")
  expect other.texts(css("#details .answered")) == ["How is Mom?"]
}

fn redated(letters: [Letter], at: Int, written: Day) -> List<Letter> {
  var log = log_with(letters, [])
  _ = Draft { ..Draft.of(letters[at], log), written: to_date(written) }.save(edit log, today)
  log.letters
}

test "a letter of ours is never joined to another, of ours or of theirs" {
  letters = [ours(1, 100), ours(2, 101), theirs(3, 100), theirs(4, 102)]
  expect redated(letters, 1, 100).size == 4
  expect redated(letters, 3, 101).size == 4
}

test "a question that both letters ask is kept twice, each with its own answers" {
  letters = [
    theirs(1, 100, asks: ["Mom?"]),
    theirs(2, 101, arrival: :dated(105), asks: ["Mom?"]),
    ours(3, 110, mentions: [1], answers: [question(1, 1)]),
  ]
  expect redated(letters, 0, 101) == [
    theirs(2, 101, arrival: :dated(105), asks: ["Mom?", "Mom?"]),
    ours(3, 110, mentions: [2], answers: [question(2, 2)]),
  ]
}

test "a question that's taken over doesn't get the answer to one that the same edit removes" {
  letters = [
    theirs(1, 100, asks: ["Dog?"]),
    theirs(2, 101, arrival: :dated(105), asks: ["Mom?"]),
    ours(3, 110, mentions: [2], answers: [question(2, 1)]),
  ]

  var log = log_with(letters, [])
  draft = Draft { ..Draft.of(log.letters[1], log), written: to_date(100), questions: [] }
  _ = draft.save(edit log, today)
  expect log.letters
    == [theirs(2, 100, arrival: :dated(105), asks: ["Dog?"]), ours(3, 110, mentions: [2])]
}

test "a joined letter keeps what the records said of either" {
  letters = [
    theirs(1, 100, asks: ["Dog?", "Car?"]),
    theirs(2, 101, arrival: :dated(105), asks: ["Mom?"]),
  ]
  talks = [call(102, ticks: [question(1, 1)], told_of: [1]), call(103, told_of: [1, 2])]
  var log = log_with(letters, talks)
  _ = Draft { ..Draft.of(letters[1], log), written: to_date(100) }.save(edit log, today)
  expect log.talks.all(talk => talk.told_of == [2])
  expect log.report(today).threads.map(it => "{it.text} {it.is_open()}")
    == ["Mom? true", "Dog? false", "Car? true"]
}

// With so few days and letters, two often share a date.
type Few = Int where 0 <= it <= 2
type Place = Int where 0 <= it <= 4
type Fate = awaited | given_up | came(after: Few) | in_hand
data Theirs { day: Few, fate: Fate, is_described: Bool, asks: Few }
data Link { from: Place, to: Place, answers: Few }

const today = 120

// Three letters of theirs, and then two of ours. No link contradicts the dates.
fn made_up_letters(sketches: [Theirs], links: [Link]) -> List<Letter> {
  var letters = List.filled_by(3, i => {
    written = 100 + sketches[i].day
    arrival: Arrival = match sketches[i].fate {
      :awaited => :unknown
      :given_up => :given_up
      :came(after) => :dated(written + after)
      :in_hand => :confirmed(110)
    }

    about = if sketches[i].is_described { "News {i}" } else { "" }
    Letter { id: i + 1, direction: :homeward, written, arrival, about }
  })

  letters.push(Letter { id: 4, direction: :outward, written: 99 })
  letters.push(Letter { id: 5, direction: :outward, written: 103 })
  for i, asks in sketches.map(it => it.asks) + [Few(2), 1] {
    letters[i].questions = List.filled_by(asks, n => {
      Question { number: n + 1, text: "Question {n} of {i}?", is_settled: n == 1 }
    })
  }

  for link in links {
    other = copy letters[link.to]
    edit reply = letters[link.from]
    if link.from == link.to or reply.mentions.has(other.id) or is_too_soon(reply, other) {
      continue
    }

    reply.mentions.push(other.id)
    if reply.direction != other.direction {
      for number in 1..=min(link.answers, other.questions.size) {
        reply.answers.push(question(other.id, number))
      }
    }
  }

  letters
}

fn is_too_soon(reply: Letter, other: Letter) -> Bool {
  reply.written < other.written
    or (reply.direction != other.direction and other.arrival is :dated(day) and reply.written < day)
}

fn has_come(letter: Letter) -> Bool { letter.arrival is :dated(_) | :confirmed(_) }

// All that the letters say, with no question's number, and with one name for the letters in `pair`.
fn facts(letters: [Letter], pair: [Int]) -> List<Text> {
  var found = List<Text>()
  for letter in letters {
    name = if pair.has(letter.id) { 0 } else { letter.id }
    if name != 0 {
      found.push("{name}: {letter.written} {letter.arrival} {letter.about}")
    }

    for asked in letter.questions { found.push("{name} asks {asked.text} {asked.is_settled}") }
    for id in letter.mentions {
      found.push("{name} mentions {if pair.has(id) { 0 } else { id }}")
    }

    for answer in letter.answers {
      asker = letters.first_where(it => it.id == answer.letter) else panic("a letter has gone")
      asked = asker.questions.first_where(it => it.number == answer.number)
      found.push("{name} answers {asked?.text else "nothing"}")
    }
  }

  Set.of(found).map(fact => fact).sorted()
}

test "redating one of their letters joins it just as the rule says, and loses nothing" (
  a: Theirs,
  b: Theirs,
  c: Theirs,
  links: List<Link>,
) {
  (at, day, is_received) = (each(0..3), each(100..103), each(false, true))
  var letters = made_up_letters([a, b, c], links)
  var log = log_with(letters, [])

  // The form is opened by Edit, or by "It has come".
  var draft = Draft { ..Draft.of(letters[at], log), written: to_date(day) }
  var edited = Letter { ..letters[at], written: 100 }
  if is_received { edited.arrival = :dated(102) }
  if edited.arrival is :dated(arrived) {
    if arrived < day { return }
    (draft.arrived, draft.is_in_hand) = (to_date(arrived), true)
  }

  edited.written = day
  twin = copy letters[..3].first_where(other => {
    day != letters[at].written
      and other.written == day
      and not (has_come(other) and has_come(edited))
      and not (other.mentions.has(edited.id) or edited.mentions.has(other.id))
  })

  letters[at] = edited
  pair = if twin is some(other) { List.filled(1, edited.id) + [other.id] } else { List<Int>() }
  if twin is some(other) {
    (first, second) = if has_come(other) { (other, edited) } else { (edited, other) }
    for edit letter in letters {
      if not pair.has(letter.id) { continue }
      letter.arrival = if has_come(first) { first.arrival } else { :unknown }
      letter.about = if first.about.is_empty() { second.about } else { first.about }
    }
  }

  is_contradictory = letters.any(reply => {
    letters.any(other => reply.mentions.has(other.id) and is_too_soon(reply, other))
  })

  if is_contradictory {
    before = copy log
    expect draft.save(edit log, today) fails Refusal.read_too_soon(_, _)
    expect log == before
    return
  }

  id = draft.save(edit log, today)
  saved = log.letter(id) else panic("the letter that was saved is in the log")
  expect log.letters.size == if twin is none { 5 } else { 4 }
  expect facts(log.letters, pair) == facts(letters, pair)
  expect (saved.written, saved.arrival, saved.about)
    == (day, letters[at].arrival, letters[at].about)
  expect log.letters.all(it => Set.of(it.mentions).size == it.mentions.size)
  expect log.letters.all(it => Set.of(it.answers).size == it.answers.size)
}
