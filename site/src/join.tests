// Correcting a date can show that two letters of theirs are one. Today is March 1, 2027.
import test_tabs { BrowserTab, css }
import ./calendar { Day, to_date }
import ./draft { Draft, Problem }
import ./helpers { begin_reply, choose, question, start_own_log }
import ./letter { Arrival, Letter, Question }
import ./log { Log }

// Rosa's letter of Jan 10 is awaited. It has come, but was logged as Jan 11, and we've answered it.
fn start_with_mistyped_letter() -> BrowserTab {
  tab = start_own_log()
  begin_reply(tab, "2027-01-20", "2027-01-25")
  tab.type("If it speaks of an earlier letter from Rosa, that one’s date", "2027-01-10")
  tab.click("Save letter")
  begin_reply(tab, "2027-01-11", "2027-01-27")
  tab.type("Question 1", "How is Mom?")
  tab.click("Save letter")
  tab.click("We sent a letter")
  tab.type("Written on", "2027-02-01")
  tab.click("How is Mom?")
  tab.click("Save letter")
  tab
}

fn redate(tab: BrowserTab, title: Str, written: Str) {
  choose(tab, title)
  tab.click("Edit")
  tab.type("Written on", written)
}

fn expect_one_letter(tab: BrowserTab, title: Str, progress: Str) {
  expect tab.count(css(".flight.homeward")) == 2 and tab.is_visible("Nothing seems to be missing.")
  expect tab.texts(css("#details h2")) == [title]
  expect tab.texts(css("#details .progress")) == [progress]
  expect tab.texts(css("#details .connection"))
    == ["Mentioned in Rosa’s letter of Jan 20", "Mentioned in your letter of Feb 1"]
  expect tab.texts(css("#details .question .quote")) == ["How is Mom?"]
  expect tab.texts(css("#details .badge")) == ["Answered"]
}

test "a letter that's corrected to an awaited one's date is that letter, until Undo"
    with test_tabs {
  tab = start_with_mistyped_letter()
  redate(tab, "Rosa’s letter of Jan 11", "2027-01-10")
  tab.click("Save letter")
  expect_one_letter(tab, "Rosa’s letter of Jan 10", "Arrived Jan 27, after 17 days.")

  tab.click("Undo")
  expect tab.count(css(".flight.homeward")) == 3
  expect tab.texts(css("#missing h3")) == ["Rosa’s letter of Jan 10"]
}

test "so is an awaited letter that's corrected to the date of one that has come" with test_tabs {
  tab = start_with_mistyped_letter()
  redate(tab, "Rosa’s letter of Jan 10", "2027-01-11")
  tab.click("Save letter")
  expect_one_letter(tab, "Rosa’s letter of Jan 11", "Arrived Jan 27, after 16 days.")
}

// With so few days and letters, two often share a date.
type Few = Int where 0 <= it <= 2
type Place = Int where 0 <= it <= 4
type Fate = awaited | given_up | came(after: Few) | in_hand
data Theirs { day: Few, fate: Fate, is_described: Bool, asks: Few }
data Link { from: Place, to: Place, answers: Few }

const today = 120

// Three letters of theirs, and then two of ours. No link contradicts the dates.
fn made_up_letters(theirs: [Theirs], links: [Link]) -> List<Letter> {
  var letters = List.filled_by(3, i => {
    written = 100 + theirs[i].day
    arrival: Arrival = match theirs[i].fate {
      :awaited => :unknown
      :given_up => :given_up
      :came(after) => :dated(written + after)
      :in_hand => :confirmed(110)
    }

    about = if theirs[i].is_described { "News {i}" } else { "" }
    Letter { id: i + 1, direction: :homeward, written, arrival, about }
  })

  letters.push(Letter { id: 4, direction: :outward, written: 99 })
  letters.push(Letter { id: 5, direction: :outward, written: 103 })
  for i, asks in theirs.map(it => it.asks) + [Few(2), 1] {
    letters[i].questions = List.filled_by(asks, n => {
      Question { number: n + 1, text: "Question {n} of {i}?", is_settled: n == 1 }
    })
  }

  for link in links {
    other = copy letters[link.to]
    edit reply = letters[link.from]
    if link.from == link.to or reply.mentions.has(other.id) or is_too_soon(reply, other) {
      continue
    }

    reply.mentions.push(other.id)
    if reply.direction != other.direction {
      for number in 1..=min(link.answers, other.questions.size) {
        reply.answers.push(question(other.id, number))
      }
    }
  }

  letters
}

fn is_too_soon(reply: Letter, other: Letter) -> Bool {
  reply.written < other.written
    or (reply.direction != other.direction and other.arrival is :dated(day) and reply.written < day)
}

fn has_come(letter: Letter) -> Bool { letter.arrival is :dated(_) | :confirmed(_) }

// All that the letters say, with no question's number, and with one name for the letters in `pair`.
fn facts(letters: [Letter], pair: [Int]) -> List<Text> {
  var found = List<Text>()
  for letter in letters {
    name = if pair.has(letter.id) { 0 } else { letter.id }
    if name != 0 {
      found.push("{name}: {letter.written} {letter.arrival} {letter.about}")
    }

    for asked in letter.questions { found.push("{name} asks {asked.text} {asked.is_settled}") }
    for id in letter.mentions {
      found.push("{name} mentions {if pair.has(id) { 0 } else { id }}")
    }

    for answer in letter.answers {
      asker = letters.first_where(it => it.id == answer.letter) else panic("a letter has gone")
      asked = asker.questions.first_where(it => it.number == answer.number)
      found.push("{name} answers {asked?.text else "nothing"}")
    }
  }

  Set.of(found).map(fact => fact).sorted()
}

test "redating one of their letters joins it just as the rule says, and loses nothing" (
  a: Theirs,
  b: Theirs,
  c: Theirs,
  links: List<Link>,
) {
  (at, day, is_received) = (each(0..3), each(100..103), each(false, true))
  var letters = made_up_letters([a, b, c], links), log = Log("Rosa")
  for letter in letters { _ = log.add(letter) }

  // The form is opened by Edit, or by "It has come".
  var draft = Draft { ..Draft.of(letters[at], log), written: to_date(day) }
  var edited = Letter { ..letters[at], written: 100 }
  if is_received { edited.arrival = :dated(102) }
  if edited.arrival is :dated(arrived) {
    if arrived < day { return }
    (draft.arrived, draft.is_in_hand) = (to_date(arrived), true)
  }

  edited.written = day
  twin = copy letters[..3].first_where(other => {
    day != letters[at].written
      and other.written == day
      and not (has_come(other) and has_come(edited))
      and not (other.mentions.has(edited.id) or edited.mentions.has(other.id))
  })

  letters[at] = edited
  pair = if twin is some(other) { List.filled(1, edited.id) + [other.id] } else { List<Int>() }
  if twin is some(other) {
    (first, second) = if has_come(other) { (other, edited) } else { (edited, other) }
    for edit letter in letters {
      if not pair.has(letter.id) { continue }
      letter.arrival = if has_come(first) { first.arrival } else { :unknown }
      letter.about = if first.about.is_empty() { second.about } else { first.about }
    }
  }

  is_contradictory = letters.any(reply => {
    letters.any(other => reply.mentions.has(other.id) and is_too_soon(reply, other))
  })

  if is_contradictory {
    before = copy log
    expect draft.save(edit log, today) fails Problem.read_too_soon(_, _)
    expect log == before
    return
  }

  id = draft.save(edit log, today)
  saved = log.letter(id) else panic("the letter that was saved is in the log")
  expect log.letters.size == if twin is none { 5 } else { 4 }
  expect facts(log.letters, pair) == facts(letters, pair)
  expect (saved.written, saved.arrival, saved.about)
    == (day, letters[at].arrival, letters[at].about)
  expect log.letters.all(it => Set.of(it.mentions).size == it.mentions.size)
  expect log.letters.all(it => Set.of(it.answers).size == it.answers.size)
}
