import test_tabs { css, open_tab, wait }
import ./helpers { begin_reply, choose, drop_backup, figures, missing, plan, send, start_own_log }

with test_tabs

test "the list has what the mail has left hanging" {
  tab = open_tab("/")
  expect tab.texts(css(".when > :not(button)")) == ["Sunday, March 7, 2027", "in 6 days"]
  expect tab.attribute(css(".visit + .visit"), "transform") == "translate(946 0)"
  expect tab.texts(css("#ask .quote")) == [
    "Did you get to see the dentist?",
    "How many photos can you keep?",
    "Would Sunday evenings work for calls?",
  ]
  expect tab.texts(css("#ask .badge")) == ["Overlooked", "May be lost", "Crossed"]
  expect tab.texts(css("#answer .quote")) == ["What is Grandma’s new address?"]
  expect tab.texts(css("#mail p:first-child")) == [
    "Ask whether your letter of Jan 16 came.",
    "Share the news from your letter of Feb 27, which probably won’t be there yet.",
  ]
}

test "a later visit gives the letter in the mail time to arrive" {
  tab = open_tab("/")
  tab.click("Change the visit’s date")
  plan(tab, "2027-03-10")
  expect tab.count(css("#answer")) == 0
  expect tab.texts(css("#mail p:first-child")) == ["Ask whether your letter of Jan 16 came."]
  expect tab.count(css(".visit")) == 2
}

test "a settled question leaves the list, and can be reopened from its letter" {
  tab = open_tab("/")
  tab.click("Mark settled: Did you get to see the dentist?")
  expect tab.texts(css("#ask .badge")) == ["May be lost", "Crossed"]
  choose(tab, "Your letter of Jan 31")
  tab.click("Reopen")
  expect tab.count(css("#ask li")) == 3
}

test "a visit can't be planned in the past, and can be called off" {
  tab = start_own_log()
  expect tab.is_visible("The letters have left nothing hanging.") and tab.is_disabled("Print")
  plan(tab, "2027-02-28")
  expect tab.is_visible("Choose today, or a day to come.")
  plan(tab, "2027-03-02")
  expect tab.texts(css(".when span")) == ["tomorrow"]
  tab.click("Change the visit’s date")
  tab.click("No visit planned")
  expect tab.value("Date of the visit") == "" and tab.count(css(".visit")) == 0
}

test "once a visit is over it stays in the drawing, and the page asks for the next" {
  tab = start_own_log()
  plan(tab, "2027-03-01")
  expect tab.texts(css(".when span")) == ["today"]
  wait(24h)
  plan(tab, "2027-03-20")
  expect tab.count(css(".visit")) == 2
}

test "a question is still to be asked if its answer is in a letter that hasn't come" {
  tab = start_own_log()
  send(tab, "2027-01-10", asks: "What size are your boots?")
  begin_reply(tab, "2027-02-20", "2027-02-24")
  tab.type("If it speaks of an earlier letter from Rosa, that one’s date", "2027-02-01")
  tab.click("Save letter")
  choose(tab, "Rosa’s letter of Feb 1")
  for label in ["Edit", "What size are your boots?", "Save letter", "Stop looking"] {
    tab.click(label)
  }

  expect tab.texts(css("#ask .quote")) == ["What size are your boots?"]
  expect tab.texts(css("#ask .badge")) == ["Not here yet"]
  tab.click("It has come")
  tab.click("Save letter")
  expect tab.count(css("#ask li")) == 0
}

test "once today's visit is recorded the page asks for the next, and draws both" {
  tab = start_own_log()
  plan(tab, "2027-03-01")
  for label in ["We talked", "Save record"] { tab.click(label) }
  expect tab.value("Date of the visit") == "" and tab.count(css(".visit")) == 1
  plan(tab, "2027-03-01")
  expect tab.is_visible("That day’s visit has been recorded. Choose a day to come.")
  plan(tab, "2027-03-28")
  expect tab.count(css(".visit")) == 2
  expect tab.attribute(css(".visit.talk"), "transform") == "translate(880 0)"
  expect tab.attribute(css(".visit:not(.talk)"), "transform") == "translate(1177 0)"
}

// The page wrote this before it had records. Its visits were on Jan 17 and Feb 21.
const old_backup: [u8] = embed "old_backup.json"

test "an old backup opens as it did, and the panel offers to record its last visit" {
  tab = open_tab("/")
  drop_backup(tab, old_backup)
  expect figures(tab) == ["9 days as a rule, 14 if it’s slow", "5 days as a rule, 14 if it’s slow"]
  expect missing(tab) == ["Your letter of Jan 11"]
  expect tab.texts(css("#visit .badge")) == ["Overlooked", "May be lost", "Waiting"]

  tab.click("Record the visit of Feb 21")
  expect tab.value("We talked on") == "2027-02-21" and tab.is_checked("A visit")
  tab.click("Save record")
  expect not tab.has_text(css("#visit"), "Record the visit") and tab.count(css(".visit")) == 2
}
