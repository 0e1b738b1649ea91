// Short ways to write letters, and to use the page, in tests.
import json
import test_tabs { BrowserTab, css, open_tab, role }
import time { Date }
import ./calendar { Day, from_date }
import ./letter { Arrival, Letter, Question, QuestionId, Return }
import ./log { Log }
import ./talk { Mark, Talk, Tick }

pub fn day_of(text: Str) -> Day {
  from_date(Date.parse(text) else panic("that's no date")) else panic("that's out of range")
}

pub fn ours(
  id: Int,
  written: Day,
  arrival: Arrival = :unknown,
  mentions: List<Int> = [],
  answers: List<QuestionId> = [],
  asks: List<Text> = [],
) -> Letter {
  questions = List.filled_by(asks.size, i => Question { number: i + 1, text: asks[i] })
  Letter { id, direction: :outward, written, arrival, mentions, answers, questions }
}

pub fn theirs(
  id: Int,
  written: Day,
  arrival: Arrival = :unknown,
  mentions: List<Int> = [],
  answers: List<QuestionId> = [],
  asks: List<Text> = [],
) -> Letter {
  Letter {
    ..ours(id, written, arrival: arrival, mentions: mentions, answers: answers, asks: asks),
    direction: :homeward,
  }
}

// One of theirs that took four days to come.
pub fn reply(id: Int, written: Day, mentions: List<Int> = []) -> Letter {
  theirs(id, written, arrival: :dated(written + 4), mentions: mentions)
}

pub fn returned(letter: Letter, day: Day, reason: Str = "") -> Letter {
  Letter { ..letter, came_back: Return { day, reason } }
}

pub fn question(letter: Int, number: Int) -> QuestionId { QuestionId { letter, number } }

pub fn call(
  day: Day,
  had: List<Int> = [],
  had_not: List<Int> = [],
  ticks: List<QuestionId> = [],
  told_of: List<Int> = [],
) -> Talk {
  marks = had.map(letter => Mark { letter, word: :had_come })
    + had_not.map(letter => Mark { letter, word: :had_not_come })
  Talk { id: 0, kind: :call, day, marks, ticks: ticks.map(it => Tick { question: it }), told_of }
}

// The letters are given the ids from 1 on, and the records those that follow.
pub fn log_with(letters: [Letter], talks: [Talk]) -> Log {
  var log = Log("Rosa")
  for letter in letters { _ = log.add(letter) }
  for talk in talks { _ = log.add_talk(talk) }
  log
}

// Opens the page on a new, empty log. Today is Monday, March 1, 2027.
pub fn start_own_log() -> BrowserTab {
  tab = open_tab("/")
  tab.click("Start your own log")
  tab.type("Their first name", "Rosa")
  tab.click("Save")
  tab
}

// Writes to the browser's storage, as another tab would.
pub fn store_log(tab: BrowserTab, text: Str) { tab.store(:unsent, "log", text) }

// Opens the page in a browser that has this text as its saved log.
pub fn open_saved(text: Str, browser: Str = "tab") -> BrowserTab {
  tab = open_tab("/", browser: browser)
  store_log(tab, text)
  tab.reload()
  tab
}

pub fn open_log(log: Log) -> BrowserTab { open_saved(json.encode(log)) }

pub fn choose(tab: BrowserTab, title: Str) {
  tab.press_in(css("g[aria-label^='{title}.']"), "enter")
}

pub fn send(tab: BrowserTab, written: Str, asks: Str = "") {
  tab.click("We sent a letter")
  tab.type("Written on", written)
  tab.type("Question 1", asks)
  tab.click("Save letter")
}

// Leaves the form open, for the test to add to.
pub fn begin_reply(tab: BrowserTab, written: Str, arrived: Str) {
  tab.click("A letter came")
  tab.type("Written on", written)
  tab.type("Arrived on (if you know)", arrived)
}

pub fn receive(tab: BrowserTab, written: Str, arrived: Str, asks: Str = "") {
  begin_reply(tab, written, arrived)
  tab.type("Question 1", asks)
  tab.click("Save letter")
}

// Rosa's letter of Feb 1 asks a question, and ours of this day answers it.
pub fn answer_on(tab: BrowserTab, written: Str) {
  receive(tab, "2027-02-01", "2027-02-06", asks: "How is Mom?")
  tab.click("We sent a letter")
  tab.type("Written on", written)
  for label in ["How is Mom?", "Save letter"] { tab.click(label) }
}

// Leaves the form open.
pub fn begin_edit(tab: BrowserTab, title: Str) {
  if tab.texts(css("#details h2")) != [title] { choose(tab, title) }
  tab.click("Edit")
}

pub fn enter_return(tab: BrowserTab, title: Str, date: Str, reason: Str = "") {
  begin_edit(tab, title)
  tab.click("It came back")
  tab.type("Came back on", date)
  tab.type("The reason (if you like)", reason)
  tab.click("Save letter")
}

pub fn clear_return(tab: BrowserTab, title: Str) {
  begin_edit(tab, title)
  tab.type("Came back on", "")
  tab.click("Save letter")
}

pub fn mention(tab: BrowserTab, search: Str, title: Str) {
  tab.type("Letters it mentions", search)
  tab.click(role(:option, title))
}

pub fn plan(tab: BrowserTab, date: Str) {
  tab.type("Date of the visit", date)
  tab.click("Set the date")
}

// If the last try was refused, its form is still open.
pub fn add_occasion(tab: BrowserTab, name: Str, month: Str, day: Str) {
  if tab.is_visible("Add a day") { tab.click("Add a day") }
  tab.type("Occasion", name)
  tab.type("Month", month)
  tab.type("Day", day)
  tab.click("Add")
}

// Leaves the form open.
pub fn begin_talk(tab: BrowserTab, kind: Str, date: Str) {
  tab.click("We talked")
  tab.click(kind)
  tab.type("We talked on", date)
}

pub fn missing(tab: BrowserTab) -> List<Text> { tab.texts(css("#missing h3")) }

pub fn figures(tab: BrowserTab) -> List<Text> { tab.texts(css(".figure")) }

// Where the chosen letter has got to.
pub fn progress(tab: BrowserTab) -> List<Text> { tab.texts(css("#details .progress")) }

// Three of ours have taken 8, 9 and 10 days.
pub fn start_with_delay() -> BrowserTab {
  tab = start_own_log()
  for (written, arrived) in [("01", "09"), ("08", "17"), ("15", "25")] {
    tab.click("We sent a letter")
    tab.type("Written on", "2026-09-{written}")
    tab.type("Arrived on (if you know)", "2026-09-{arrived}")
    tab.click("Save letter")
  }

  tab
}

// Two of ours are missing, until a visit on Feb 21 clears them and settles two of three questions.
pub fn start_with_visit() -> BrowserTab {
  tab = start_own_log()
  send(tab, "2027-01-04", asks: "Did the books come?")
  send(tab, "2027-01-11", asks: "When is your hearing?")
  receive(tab, "2027-02-01", "2027-02-06", asks: "How is Mom?")
  expect missing(tab) == ["Your letter of Jan 4", "Your letter of Jan 11"]
  begin_talk(tab, "A visit", "2027-02-21")
  for label in ["All the unmarked ones had come", "Did the books come?", "How is Mom?"] {
    tab.click(label)
  }

  tab.type("The answer to: Did the books come?", "Yes, all three")
  tab.click("Save record")
  tab
}

pub fn pick(tab: BrowserTab, item: Str) {
  tab.click("More")
  tab.click(item)
}

pub fn erase_log(tab: BrowserTab) {
  pick(tab, "Erase the log")
  tab.click("Erase")
}

pub fn drop_backup(tab: BrowserTab, contents: [u8]) {
  tab.add_file("backup.json", "application/json", contents)
  pick(tab, "Open a backup")
  tab.type("Choose a file", "backup.json")
}
