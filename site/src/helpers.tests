// Short ways to write letters, and to use the page, in tests.
import test_tabs { BrowserTab, css, open_tab }
import time { Date }
import ./calendar { Day, from_date }
import ./letter { Arrival, Letter, Question, QuestionId }
import ./log { Log }
import ./talk { Mark, Talk, Tick }

pub fn day_of(text: Str) -> Day {
  from_date(Date.parse(text) else panic("that's no date")) else panic("that's out of range")
}

pub fn ours(
  id: Int,
  written: Day,
  arrival: Arrival = :unknown,
  mentions: List<Int> = [],
  answers: List<QuestionId> = [],
  asks: List<Text> = [],
) -> Letter {
  questions = List.filled_by(asks.size, i => Question { number: i + 1, text: asks[i] })
  Letter { id, direction: :outward, written, arrival, mentions, answers, questions }
}

pub fn theirs(
  id: Int,
  written: Day,
  arrival: Arrival = :unknown,
  mentions: List<Int> = [],
  answers: List<QuestionId> = [],
  asks: List<Text> = [],
) -> Letter {
  Letter {
    ..ours(id, written, arrival: arrival, mentions: mentions, answers: answers, asks: asks),
    direction: :homeward,
  }
}

pub fn question(letter: Int, number: Int) -> QuestionId { QuestionId { letter, number } }

pub fn call(
  day: Day,
  had: List<Int> = [],
  had_not: List<Int> = [],
  ticks: List<QuestionId> = [],
  told_of: List<Int> = [],
) -> Talk {
  marks = had.map(letter => Mark { letter, word: :had_come })
    + had_not.map(letter => Mark { letter, word: :had_not_come })
  Talk { id: 0, kind: :call, day, marks, ticks: ticks.map(it => Tick { question: it }), told_of }
}

// The letters are given the ids from 1 on, and the records those that follow.
pub fn log_with(letters: [Letter], talks: [Talk]) -> Log {
  var log = Log("Rosa")
  for letter in letters { _ = log.add(letter) }
  for talk in talks { _ = log.add_talk(talk) }
  log
}

// Opens the page on a new, empty log. Today is Monday, March 1, 2027.
pub fn start_own_log() -> BrowserTab {
  tab = open_tab("/")
  tab.click("Start your own log")
  tab.type("Their first name", "Rosa")
  tab.click("Save")
  tab
}

pub fn choose(tab: BrowserTab, title: Str) {
  tab.press_in(css("g[aria-label^='{title}.']"), "enter")
}

pub fn send(tab: BrowserTab, written: Str, asks: Str = "") {
  tab.click("We sent a letter")
  tab.type("Written on", written)
  tab.type("Question 1", asks)
  tab.click("Save letter")
}

// Leaves the form open, for the test to add to.
pub fn begin_reply(tab: BrowserTab, written: Str, arrived: Str) {
  tab.click("A letter came")
  tab.type("Written on", written)
  tab.type("Arrived on (if you know)", arrived)
}

pub fn pick(tab: BrowserTab, item: Str) {
  tab.click("More")
  tab.click(item)
}

pub fn drop_backup(tab: BrowserTab, contents: [u8]) {
  tab.add_file("backup.json", "application/json", contents)
  pick(tab, "Open a backup")
  tab.type("Choose a file", "backup.json")
}
