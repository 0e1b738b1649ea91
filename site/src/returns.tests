// Letters that the mailroom sent back. Today is Monday, March 1, 2027.
import test_tabs { BrowserTab, css, open_tab, role }
import ./helpers {
  begin_edit, clear_return, enter_return, figures, missing, plan, receive, send, start_own_log,
}

with test_tabs

const feb_24 = "Your letter of Feb 24"
const first_guess = "7 days as a rule, 14 if it’s slow"
const too_many_photos = "Came back Feb 27. The reason was “Too many photos”."

fn progress(tab: BrowserTab) -> List<Text> { tab.texts(css("#details .progress")) }

fn where_they_are(tab: BrowserTab) -> List<Text> { tab.texts(css("#letters td:last-child")) }

fn start_with_return() -> BrowserTab {
  tab = start_own_log()
  send(tab, "2027-02-24", asks: "Did the photos come?")
  expect progress(tab) == ["In the mail, due about Mar 3."]
  expect tab.texts(css("#ask .badge")) == ["Waiting"]
  enter_return(tab, feb_24, "2027-02-27", reason: "Too many photos")
  tab
}

test "a letter that came back is missing at once, and one Undo puts it back in the mail" {
  tab = start_with_return()
  expect missing(tab) == [feb_24] and tab.texts(css("#missing .why")) == [too_many_photos]
  expect progress(tab) == [too_many_photos] and where_they_are(tab) == ["Came back Feb 27"]
  expect tab.texts(css("#ask .badge")) == ["May be lost"]
  expect figures(tab) == [first_guess, first_guess]
  tab.click("Undo")
  expect missing(tab).is_empty() and progress(tab) == ["In the mail, due about Mar 3."]
}

test "a return is from the day the letter was written to today, and needs no reason" {
  (date, shown) = each(("2027-02-24", "Came back Feb 24."), ("2027-03-01", "Came back Mar 1."))
  tab = start_own_log()
  send(tab, "2027-02-24")
  enter_return(tab, feb_24, "2027-02-23")
  expect tab.texts(role(:alert)) == ["A letter can’t come back before it was written."]
  tab.type("Came back on", "2027-03-02")
  tab.click("Save letter")
  expect tab.is_visible("Save letter") and missing(tab).is_empty()
  tab.type("Came back on", date)
  tab.click("Save letter")
  expect tab.texts(css("#missing .why")) == [shown] and progress(tab) == [shown]
}

test "the return is behind a link, and only in the form for one of ours" {
  tab = start_own_log()
  tab.click("A letter came")
  expect not tab.is_visible("It came back") and not tab.is_visible("Came back on")
  tab.click("Cancel")
  tab.click("We sent a letter")
  expect not tab.is_visible("Came back on") and not tab.is_visible("The reason (if you like)")
  tab.click("It came back")
  expect tab.is_focused("Came back on") and tab.is_disabled("The reason (if you like)")
  tab.type("Came back on", "2027-03-01")
  tab.click("Save letter")
  expect missing(tab) == ["Your letter of Mar 1"]
}

test "correcting the date keeps the reason, and clearing it clears the reason" {
  tab = start_with_return()
  begin_edit(tab, feb_24)
  expect tab.value("Came back on") == "2027-02-27"
  tab.type("Came back on", "2027-02-26")
  expect tab.value("The reason (if you like)") == "Too many photos"
  tab.type("Came back on", "")
  expect tab.value("The reason (if you like)") == ""
  tab.type("Came back on", "2027-02-28")
  tab.click("Save letter")
  expect progress(tab) == ["Came back Feb 28."]
}

test "on a phone the fields fit, and a date that's half retyped neither saves nor loses its reason" {
  set_time_limit(120s)
  tab = start_with_return()
  tab.resize(360, 740)
  begin_edit(tab, feb_24)
  expect not tab.overflows_horizontally(css(".letter-form"))
  tab.press_in("Came back on", "backspace")
  tab.click("Save letter")
  expect tab.value("Came back on") == "" and missing(tab) == [feb_24]
  for key in ["0", "3", "0", "1"] { tab.press(key) }
  tab.click("Save letter")
  expect progress(tab) == ["Came back Mar 1. The reason was “Too many photos”."]
}

test "a letter that came back crosses nothing, until its return is cleared" {
  tab = start_own_log()
  receive(tab, "2027-02-20", "2027-02-25")
  send(tab, "2027-02-18")
  before = tab.texts(css("main"))
  expect tab.count(css(".frame .crossing")) == 1
  enter_return(tab, "Your letter of Feb 18", "2027-02-26")
  expect missing(tab) == ["Your letter of Feb 18"] and tab.count(css(".frame .crossing")) == 0
  expect figures(tab) == [first_guess, "5 days as a rule, 14 if it’s slow"]
  clear_return(tab, "Your letter of Feb 18")
  expect progress(tab) == ["Probably there, but no word yet."]
  expect missing(tab).is_empty() and tab.count(css(".frame .crossing")) == 1
  expect tab.texts(css("main")) == before
}

test "a question whose answer came back is on the visit's list again" {
  tab = start_own_log()
  plan(tab, "2027-03-07")
  receive(tab, "2027-02-01", "2027-02-06", asks: "How is Mom?")
  tab.click("We sent a letter")
  tab.type("Written on", "2027-02-20")
  tab.click("How is Mom?")
  tab.click("Save letter")
  expect tab.count(css("#answer li")) == 0
  enter_return(tab, "Your letter of Feb 20", "2027-02-26")
  expect tab.texts(css("#answer .quote")) == ["How is Mom?"]
  expect tab.texts(css("#answer .badge")) == ["Not there yet"]
}

test "a card that came back has to be mailed again" {
  tab = start_own_log()
  tab.click("Add a day")
  tab.type("Month", "March")
  tab.type("Day", "25")
  tab.click("Add")
  tab.click("Log the card for Birthday")
  tab.type("Written on", "2027-02-22")
  tab.click("Save letter")
  expect tab.texts(css(".verdict")) == ["Mailed Feb 22"]
  enter_return(tab, "Your letter of Feb 22", "2027-02-27", reason: "No glitter")
  expect tab.texts(css(".verdict")) == ["Mail it by Tuesday, Mar 9"]
  tab.click("Log the card for Birthday")
  tab.click("Save letter")
  expect tab.texts(css(".verdict")) == ["Mailed Mar 1"]
}
