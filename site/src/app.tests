// Tests of the whole page, on the example family. Today is Monday, March 1, 2027.
import test_tabs { css, open_tab, wait }
import ./helpers {
  call, enter_return, figures, missing, open_log, ours, question, send, start_own_log, theirs,
}
import ./letter { Arrival }
import ./log { Log }

with test_tabs

test "the delay each way is shown, with the letters that it came from" {
  tab = open_tab("/")
  expect tab.texts(css(".delay h2")) == ["Home to Danny", "Danny to home"]
  expect figures(tab) == ["10 days as a rule, 12 if it’s slow", "5 days as a rule, 9 if it’s slow"]
  expect tab.texts(css(".basis")) == ["Learned from 3 letters.", "Learned from 6 letters."]
  expect tab.count(css(".delay.homeward circle")) == 6

  // The first letter took 10 days, on a scale of 14.
  expect tab.attribute(css(".delay.outward circle:first-of-type"), "cx") == "71.4%"
}

test "a missing letter leaves the list once it's acknowledged, and Undo brings it back" {
  tab = open_tab("/")
  expect missing(tab) == ["Your letter of Jan 16"]
  expect tab.texts(css("#missing .why"))
    == ["Danny wrote on Feb 20, after it was due, and hasn’t mentioned it."]
  tab.click("It got there")
  expect tab.is_visible("Nothing seems to be missing.")
  expect tab.count(css(".flight .lost")) == 0
  tab.click("Undo")
  expect missing(tab) == ["Your letter of Jan 16"]
}

test "a letter that's given up on is still drawn" {
  tab = open_tab("/")
  tab.click("Stop looking")
  expect tab.is_visible("Nothing seems to be missing.")
  expect tab.count(css("#missing li")) == 0
  expect tab.count(css(".flight .gone")) == 1
}

// With the first guess, there's been time for a reply after 14 + 7 + 14 days.
test "a letter joins the missing list overnight, and not a day early" {
  tab = start_own_log()
  send(tab, "2027-01-25")
  expect tab.count(css("#missing li")) == 0
  wait(24h)
  expect missing(tab) == ["Your letter of Jan 25"]
}

test "the page fits a phone, with a letter open" {
  set_time_limit(120s)
  tab = open_tab("/")
  tab.resize(360, 740)
  tab.click("Your letter of Jan 16")
  expect not tab.overflows_horizontally(css("html"))
}

test "nothing that someone clicks or types breaks the page" {
  set_time_limit(5m)
  open_tab("/").run_random_steps(150)
}

// A letter each way every week, up to today. Ours take 9 days and theirs 4, but our first is lost.
fn weekly_log(weeks: Int) -> Log {
  var log = Log("Rosa")
  for week in 0..weeks {
    day = 20_878 - (weeks - week) * 7 - 14
    arrival: Arrival = if week == 0 { :unknown } else { :dated(day + 9) }
    id = log.add(ours(0, day, arrival: arrival, asks: ["How was week {week}?"]))
    answers = if week == 0 { [] } else { List.filled(1, question(id, 1)) }
    mentions = answers.map(answer => answer.letter)
    _ = log.add(
      theirs(0, day + 10, arrival: :dated(day + 14), mentions: mentions, answers: answers)
    )
  }

  log
}

test "ten years of weekly letters can be read and added to" {
  set_time_limit(120s)
  tab = open_log(weekly_log(520))
  send(tab, "2027-03-01")
  expect tab.count(css(".flight")) == 1041
  expect tab.texts(css(".figure strong")) == ["9 days", "4 days"]
  expect tab.texts(css("#ask .quote")) == ["How was week 0?"]
}

test "ten years of weekly letters and calls can be read and added to" {
  set_time_limit(3m)
  var log = weekly_log(520)
  for letter in log.letters.filter(it => it.direction == :outward) {
    (id, had) = (letter.id, if letter.id > 5 { List.filled(1, letter.id - 4) } else { [] })
    _ = log.add_talk(call(letter.written + 3, had: had, had_not: [id], ticks: [question(id, 1)]))
  }

  tab = open_log(log)
  expect tab.count(css("#missing li")) == 1
  for label in ["We talked", "All the unmarked ones had come", "Save record"] { tab.click(label) }
  expect tab.count(css(".talk")) == 521 and tab.count(css("#missing li")) == 0
}

test "in ten years of letters, one can come back and be given up on" {
  set_time_limit(3m)
  var log = weekly_log(520)
  _ = log.add(ours(0, 20_877))
  tab = open_log(log)
  enter_return(tab, "Your letter of Feb 28", "2027-03-01", reason: "No stickers")
  expect tab.count(css("#missing li")) == 2 and tab.count(css(".flight .returned")) == 1
  tab.click(css("#missing li:last-child button", text: "Stop looking"))
  expect tab.count(css("#missing li")) == 1
}
