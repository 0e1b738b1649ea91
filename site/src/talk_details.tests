// Reading, correcting and deleting a record. Today is Monday, March 1, 2027.
import test_tabs { css }
import ./helpers {
  begin_reply, begin_talk, choose, figures, mention, missing, progress, receive, send,
  start_own_log, start_with_visit,
}

with test_tabs

test "a record shows all that was said, and its letters show the record" {
  tab = start_with_visit()
  tab.click("Edit")
  tab.type("A note (if you like)", "She looked well.")
  tab.click("Save record")
  expect tab.texts(css("#details h2")) == ["The visit of Feb 21"]
  expect tab.texts(css("#details .quote"))
    == ["She looked well.", "Did the books come?", "How is Mom?"]
  expect tab.texts(css("#details .answer")) == ["Yes, all three"]
  expect tab.texts(css(".said"))
    == ["Had come: your letter of Jan 4", "Had come: your letter of Jan 11"]

  tab.click(css(".said button", text: "your letter of Jan 4"))
  expect tab.texts(css("#details .question p")) == [
    "Did the books come?",
    "Settled You dealt with it at the visit of Feb 21.",
    "Yes, all three",
  ]
  expect tab.texts(css(".said")) == ["Had come: the visit of Feb 21"]
  expect tab.texts(css("#details .row button")) == ["Edit", "Delete"]

  tab.click("Reopen")
  tab.click("the visit of Feb 21")
  expect tab.texts(css("#details .question .quote")) == ["How is Mom?"]
  tab.click("Rosa’s letter of Feb 1")
  expect tab.texts(css(".said")) == ["Talked over: the visit of Feb 21"]
}

test "the lists follow a record's date, and deleting it leaves what another record said" {
  tab = start_with_visit()
  receive(tab, "2027-02-21", "2027-02-25")
  expect tab.texts(css("#visit .badge")) == ["Waiting"]
  receive(tab, "2027-02-22", "2027-02-26")
  expect tab.texts(css("#visit .badge")) == ["Overlooked"]
  choose(tab, "Your letter of Jan 11")
  for label in ["the visit of Feb 21", "Edit"] { tab.click(label) }
  tab.type("We talked on", "2027-02-23")
  tab.click("Save record")
  expect tab.texts(css("#visit .badge")) == ["Waiting"]

  begin_talk(tab, "A call", "2027-02-14")
  for label in ["Had come: your letter of Jan 4", "Save record"] { tab.click(label) }

  // Saving a letter doesn't make what the record said its own.
  for title in ["Rosa’s letter of Feb 1", "Your letter of Jan 11"] {
    choose(tab, title)
    for label in ["Edit", "Save letter"] { tab.click(label) }
  }

  for label in ["the visit of Feb 23", "Delete"] { tab.click(label) }
  choose(tab, "Your letter of Jan 4")
  expect progress(tab) == ["Had arrived by Feb 14."]
  expect missing(tab) == ["Your letter of Jan 11"]
  expect tab.texts(css("#visit .quote"))
    == ["Did the books come?", "When is your hearing?", "How is Mom?"]
  expect tab.texts(css("#visit .badge")) == ["Overlooked", "May be lost", "Waiting"]
}

test "letters that they tell of are awaited, can be joined, and outlast the record" {
  tab = start_own_log()
  begin_talk(tab, "A call", "2027-02-27")
  tab.type("Date of letter 1", "2027-02-10")
  tab.click("Add a date")
  tab.type("Date of letter 2", "2027-02-25")
  tab.click("Save record")
  expect missing(tab) == ["Rosa’s letter of Feb 10"]
  choose(tab, "Rosa’s letter of Feb 25")
  expect progress(tab) == ["In the mail, due about Mar 4."]

  receive(tab, "2027-02-11", "2027-02-28")
  tab.click("Edit")
  tab.type("Written on", "2027-02-10")
  tab.click("Save letter")
  expect tab.count(css(".flight")) == 2 and missing(tab).is_empty()
  tab.click("the call of Feb 27")
  expect tab.texts(css(".said"))
    == ["Had been written: Rosa’s letter of Feb 10", "Had been written: Rosa’s letter of Feb 25"]
  tab.click("Delete")
  expect tab.count(css(".flight")) == 2 and tab.count(css("#details")) == 0
}

test "a record shortens a cautious estimate, and its arrival date times the letter" {
  tab = start_own_log()
  homeward = "5 days as a rule, 14 if it’s slow"
  send(tab, "2027-01-04")
  begin_reply(tab, "2027-02-03", "2027-02-08")
  mention(tab, "jan", "Your letter of Jan 4")
  tab.click("Save letter")
  expect figures(tab) == ["30 days as a rule, 30 if it’s slow", homeward]

  begin_talk(tab, "A call", "2027-01-14")
  for label in ["Had come: your letter of Jan 4", "Save record"] { tab.click(label) }
  expect figures(tab) == ["10 days as a rule, 14 if it’s slow", homeward]

  for label in ["Edit", "Add the day your letter of Jan 4 came"] { tab.click(label) }
  tab.type("The day your letter of Jan 4 came", "2027-01-12")
  tab.click("Save record")
  expect figures(tab) == ["8 days as a rule, 14 if it’s slow", homeward]
  expect tab.texts(css(".said")) == ["Had come, on Jan 12: your letter of Jan 4"]

  tab.click("Edit")
  expect tab.value("The day your letter of Jan 4 came") == "2027-01-12"
  tab.type("The day your letter of Jan 4 came", "2027-01-15")
  tab.click("Save record")
  expect tab.texts(css("form .alert")) == [
    "The call of Jan 14 can’t say that your letter of Jan 4 arrived on Jan 15, since that’s after the call.",
  ]

  for label in ["Cancel", "Discard", "Delete"] { tab.click(label) }
  expect figures(tab) == ["8 days as a rule, 14 if it’s slow", homeward]
}
