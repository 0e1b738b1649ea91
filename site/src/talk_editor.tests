// Recording a visit or a call. Today is Monday, March 1, 2027.
import test_tabs { BrowserTab, css, open_tab, wait }
import ./helpers {
  answer_on, begin_reply, begin_talk, choose, figures, log_with, mention, missing, open_log, ours,
  plan, progress, receive, send, start_own_log, start_with_delay, start_with_visit,
}
import ./letter { Letter }

with test_tabs

test "a visit clears the letters and settles the questions, and one Undo brings them back" {
  tab = start_with_visit()
  expect missing(tab).is_empty()
  for title in ["Your letter of Jan 4", "Your letter of Jan 11"] {
    choose(tab, title)
    expect progress(tab) == ["Had arrived by Feb 21."]
  }

  expect tab.texts(css("#visit .quote")) == ["When is your hearing?"]
  expect tab.texts(css("#visit .badge")) == ["Waiting"]
  expect figures(tab)[0] == "7 days as a rule, 14 if it’s slow"
  expect tab.texts(css(".basis"))[0].starts_with("A first guess.")
  tab.click("Undo")
  expect missing(tab) == ["Your letter of Jan 4", "Your letter of Jan 11"]
  expect tab.count(css("#visit .quote")) == 3
}

test "of two letters that hadn't come, the overdue one is missing and the other is in the mail" {
  tab = start_with_delay()
  for written in ["2027-02-18", "2027-02-19"] {
    send(tab, written)
    expect progress(tab) == ["Probably there, but no word yet."]
  }

  plan(tab, "2027-03-02")
  begin_talk(tab, "A call", "2027-03-01")
  tab.click("Hadn’t come: your letter of Feb 18")
  tab.click("Hadn’t come: your letter of Feb 19")
  tab.click("Save record")
  tab.reload()
  expect missing(tab) == ["Your letter of Feb 18"]
  expect tab.texts(css("#missing .why"))
    == ["Rosa said on the call of Mar 1 that it hadn’t come, and even a slow letter would have."]
  choose(tab, "Your letter of Feb 19")
  expect progress(tab) == ["In the mail, due about Mar 2."]
  expect tab.texts(css("#mail p")) == [
    "Ask whether your letter of Feb 18 came.",
    "Share the news from your letter of Feb 19, which probably won’t be there yet.",
  ]
  expect tab.texts(css(".when strong")) == ["Tuesday, March 2, 2027"]
  expect figures(tab)[0] == "9 days as a rule, 10 if it’s slow"
}

// Our letter of Feb 1 seems to have come, until Rosa says on Feb 14 that it hasn't.
fn start_with_denial() -> BrowserTab {
  tab = start_with_delay()
  send(tab, "2027-02-01", asks: "Do you need socks?")
  receive(tab, "2027-02-11", "2027-02-16")
  expect missing(tab).is_empty() and tab.count(css(".frame .crossing")) == 0
  begin_talk(tab, "A call", "2027-02-14")
  tab.click("Hadn’t come: your letter of Feb 1")
  tab.click("Save record")
  expect missing(tab) == ["Your letter of Feb 1"]
  tab
}

test "a letter that turns up after all lands the day after the call, and certainly crossed" {
  tab = start_with_denial()
  begin_reply(tab, "2027-02-20", "2027-02-25")
  mention(tab, "feb", "Your letter of Feb 1")
  tab.click("Save letter")
  choose(tab, "Your letter of Feb 1")
  expect progress(tab) == ["Had arrived by Feb 20."]
  expect missing(tab).is_empty()
  expect tab.attribute(css("[aria-label^='Your letter of Feb 1.'] .path"), "x2")
    == tab.attribute(css(".tick", text: "Feb 15"), "x")
  expect tab.texts(css(".connection"))
    == ["Mentioned in Rosa’s letter of Feb 20", "Crossed Rosa’s letter of Feb 11"]
  expect tab.texts(css("#details .question .why"))
    == ["Overlooked Rosa’s letter of Feb 20 was written with this in hand, and doesn’t answer it."]
}

test "an earlier reply was certainly written before ours came, even if its own arrival is a guess" {
  tab = start_own_log()
  send(tab, "2027-02-20", asks: "Boots?")
  receive(tab, "2027-02-19", "")
  expect tab.has_text(css("#ask"), "Feb 19 was probably written before this arrived.")
  for label in ["We talked", "Hadn’t come: your letter of Feb 20", "Save record"] {
    tab.click(label)
  }

  expect tab.has_text(css("#ask"), "Feb 19 was written before this arrived.")
}

test "a contradiction is refused by whichever form would cause it" {
  tab = start_with_denial()
  too_soon = "The call of Feb 14 says that your letter of Feb 1 hadn’t come, so it can’t have come by Feb 13."
  begin_reply(tab, "2027-02-13", "2027-02-25")
  mention(tab, "feb", "Your letter of Feb 1")
  tab.click("Save letter")
  expect tab.texts(css("form .alert")) == [too_soon]

  for label in ["Cancel", "Discard", "Your letter of Feb 1", "Edit"] { tab.click(label) }
  tab.type("Arrived on (if you know)", "2027-02-13")
  tab.click("Save letter")
  expect tab.texts(css("form .alert")) == [too_soon]
  tab.type("Arrived on (if you know)", "2027-02-14")
  tab.click("Save letter")
  expect progress(tab) == ["Arrived Feb 14, after 13 days."]

  for label in ["the call of Feb 14", "Edit"] { tab.click(label) }
  tab.type("We talked on", "2027-02-15")
  tab.click("Save record")
  expect tab.texts(css("form .alert")) == [
    "The call of Feb 15 says that your letter of Feb 1 hadn’t come, so it can’t have come by Feb 14.",
  ]
  tab.type("We talked on", "2027-01-31")
  tab.click("Save record")
  expect tab.texts(css("form .alert"))
    == ["The call of Jan 31 can’t speak of your letter of Feb 1, which hadn’t been written yet."]
}

test "the form offers what was in doubt on its day, and keeps what's marked in sight" {
  tab = open_tab("/")
  tab.click("We talked")
  expect tab.texts(css("#marks strong")) == ["Jan 16", "Feb 17", "Feb 27"]
  expect tab.count(css("#ticks label")) == 4
  tab.click("Hadn’t come: your letter of Feb 27")
  tab.type("We talked on", "2027-01-31")
  expect tab.texts(css("#ticks label")) == [
    "How many photos can you keep? You asked Jan 16",
    "Did you get to see the dentist? You asked Jan 31",
  ]

  tab.click("All the unmarked ones had come")
  expect tab.texts(css("#marks strong")) == ["Jan 16", "Feb 27"]
  expect tab.texts(css("#marks [aria-pressed=true]")) == ["Had come", "Hadn’t come"]
  tab.click("Hadn’t come: your letter of Feb 27")
  expect tab.texts(css("#marks strong")) == ["Jan 16"]
}

test "a letter that a record speaks of can still be answered and edited" {
  tab = start_with_visit()
  begin_reply(tab, "2027-02-22", "2027-02-26")
  tab.click("When is your hearing?")
  tab.click("Save letter")
  expect tab.count(css("#visit .quote")) == 0
  choose(tab, "Your letter of Jan 4")
  tab.click("Edit")
  tab.type("Question 1", "Did the boots come?")
  expect tab.is_visible("This was “Did the books come?”, which has been settled.")
  tab.click("It’s a new question")
  tab.click("Save letter")
  expect tab.texts(css("#visit .quote")) == ["Did the boots come?"]
}

test "leaving the form asks first, but only if something has been entered" {
  tab = open_tab("/")
  for label in ["We talked", "Cancel", "We talked", "Had come: your letter of Jan 16"] {
    tab.click(label)
  }

  tab.press("escape")
  tab.click("Keep writing")
  expect tab.count(css("#marks [aria-pressed=true]")) == 1
  tab.reload()
  expect tab.browser_messages() == ["Leave site?"]
}

test "a draft in the example is dropped when another tab starts the family's log" {
  tab = open_tab("/")
  tab.click("We talked")
  expect tab.is_visible("Save record")
  _ = start_own_log()
  expect not tab.is_visible("Save record")
}

test "two tabs can't record opposite things of one letter, or speak of one that has changed" {
  first = start_own_log()
  send(first, "2027-02-01")
  second = open_tab("/")
  begin_talk(first, "A visit", "2027-02-10")
  begin_talk(second, "A call", "2027-02-14")
  second.click("Hadn’t come: your letter of Feb 1")
  for label in ["Had come: your letter of Feb 1", "Save record"] { first.click(label) }
  second.click("Save record")
  expect second.texts(css("form .alert")) == [
    "The call of Feb 14 says that your letter of Feb 1 hadn’t come, so it can’t have come by the visit of Feb 10.",
  ]

  for label in ["your letter of Feb 1", "Undo", "Edit"] { first.click(label) }
  first.type("Written on", "2027-02-02")
  first.click("Save letter")
  second.click("Save record")
  expect second.has_text(css("form .alert"), "Your letter of Feb 1 has changed since you chose it.")
  for _ in 0..2 { second.click("Hadn’t come: your letter of Feb 2") }
  second.click("Save record")
  expect first.texts(css(".said")) == ["Hadn’t come: the call of Feb 14"]
}

test "a record that another tab has changed or deleted isn't saved over, and the typing stays" {
  first = start_with_visit()
  first.click("Edit")
  first.type("A note (if you like)", "She looked well.")
  second = open_tab("/")
  choose(second, "Your letter of Jan 4")
  second.click("Reopen")
  first.click("Save record")
  expect first.has_text(css("form .alert"), "This record has been changed since you opened it.")
  for label in ["the visit of Feb 21", "Delete"] { second.click(label) }
  first.click("Save record")
  expect first.texts(css("form .alert")) == ["This record has been deleted since you opened it."]
  expect first.value("A note (if you like)") == "She looked well."
}

fn open_twenty_on_a_phone() -> BrowserTab {
  letters = List.filled_by(20, i => Letter {
    ..ours(0, 20_800 + i * 4),
    about: "All the news of week {i}, with photos",
  })

  tab = open_log(log_with(letters, []))
  tab.resize(360, 740)
  tab.reload()
  tab.click("We talked")
  tab
}

test "on a phone, twenty letters take one press and a short row each, and Save stays in sight" {
  set_time_limit(120s)
  tab = open_twenty_on_a_phone()
  for label in ["All the unmarked ones had come", "Save record"] {
    box = tab.bounding_box(label)
    expect 0.0 <= box.y and box.y + box.height <= 740.0
  }

  tab.click("All the unmarked ones had come")
  expect tab.bounding_box("Had come: your letter of Feb 27").height >= 44.0
  expect tab.bounding_box(css("#marks")).height < 2.0 * 740.0
  expect not tab.overflows_horizontally(css("dialog"))
  tab.click("Save record")
  expect tab.count(css(".said")) == 20 and not tab.overflows_horizontally(css("html"))
}

test "a visit that's recorded a day late offers the question whose answer wasn't there yet" {
  set_time_limit(120s)
  tab = start_own_log()
  plan(tab, "2027-03-07")
  answer_on(tab, "2027-03-01")
  expect tab.texts(css("#answer .badge")) == ["Not there yet"]
  wait(24h * 7)
  tab.click("Record the visit of Mar 7")
  expect tab.texts(css("#ticks label")) == ["How is Mom? Rosa asked Feb 1"]
  for label in ["How is Mom?", "Save record"] { tab.click(label) }
  wait(24h * 30)
  expect missing(tab) == ["Your letter of Mar 1"] and tab.count(css("#answer li")) == 0
}

test "a call offers a question from the day it was asked to the day its answer is guessed to land" {
  tab = start_own_log()
  answer_on(tab, "2027-02-10")
  begin_talk(tab, "A call", "2027-03-01")
  for (date, count) in [("02-17", 1), ("02-18", 0), ("02-01", 1), ("01-31", 0)] {
    tab.type("We talked on", "2027-{date}")
    expect tab.count(css("#ticks label")) == count
  }
}
