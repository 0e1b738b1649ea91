// Letters that the mailroom sent back. Today is Monday, March 1, 2027.
import test_tabs { BrowserTab, css, open_tab, role }
import ./helpers {
  add_occasion, answer_on, begin_edit, begin_reply, begin_talk, choose, clear_return, drop_backup,
  enter_return, figures, mention, missing, open_saved, pick, plan, progress, receive, send,
  start_own_log,
}

with test_tabs

const feb_24 = "Your letter of Feb 24"
const first_guess = "7 days as a rule, 14 if it’s slow"
const too_many_photos = "Came back Feb 27. The reason was “Too many photos”."

fn where_they_are(tab: BrowserTab) -> List<Text> { tab.texts(css("#letters td:last-child")) }

fn start_with_return() -> BrowserTab {
  tab = start_own_log()
  send(tab, "2027-02-24", asks: "Did the photos come?")
  expect progress(tab) == ["In the mail, due about Mar 3."]
  expect tab.texts(css("#ask .badge")) == ["Waiting"]
  enter_return(tab, feb_24, "2027-02-27", reason: "Too many photos")
  tab
}

test "a letter that came back is missing at once, and one Undo puts it back in the mail" {
  tab = start_with_return()
  expect missing(tab) == [feb_24] and tab.texts(css("#missing .why")) == [too_many_photos]
  expect progress(tab) == [too_many_photos] and where_they_are(tab) == ["Came back Feb 27"]
  expect tab.texts(css("#ask .badge")) == ["May be lost"]
  expect tab.texts(css("#mail li"))
    == ["Tell Rosa that your letter of Feb 24 came back. The reason was “Too many photos”."]
  expect figures(tab) == [first_guess, first_guess]
  tab.click("Undo")
  expect missing(tab).is_empty() and progress(tab) == ["In the mail, due about Mar 3."]
}

test "a return is from the day the letter was written to today, and needs no reason" {
  (date, shown) = each(("2027-02-24", "Came back Feb 24."), ("2027-03-01", "Came back Mar 1."))
  tab = start_own_log()
  send(tab, "2027-02-24")
  enter_return(tab, feb_24, "2027-02-23")
  expect tab.texts(role(:alert)) == ["A letter can’t come back before it was written."]
  tab.type("Came back on", "2027-03-02")
  tab.click("Save letter")
  expect tab.is_visible("Save letter") and missing(tab).is_empty()
  tab.type("Came back on", date)
  tab.click("Save letter")
  expect tab.texts(css("#missing .why")) == [shown] and progress(tab) == [shown]
  expect tab.texts(css("#mail li")) == ["Tell Rosa that your letter of Feb 24 came back."]
}

test "the return is behind a link, and only in the form for one of ours" {
  tab = start_own_log()
  tab.click("A letter came")
  expect not tab.is_visible("It came back") and not tab.is_visible("Came back on")
  tab.click("Cancel")
  tab.click("We sent a letter")
  expect not tab.is_visible("Came back on") and not tab.is_visible("The reason (if you like)")
  tab.click("It came back")
  expect tab.is_focused("Came back on") and tab.is_disabled("The reason (if you like)")
  tab.type("Came back on", "2027-03-01")
  tab.click("Save letter")
  expect missing(tab) == ["Your letter of Mar 1"]
}

test "correcting the date keeps the reason, and clearing it clears the reason" {
  tab = start_with_return()
  begin_edit(tab, feb_24)
  expect tab.value("Came back on") == "2027-02-27"
  tab.type("Came back on", "2027-02-26")
  expect tab.value("The reason (if you like)") == "Too many photos"
  tab.type("Came back on", "")
  expect tab.value("The reason (if you like)") == ""
  tab.type("Came back on", "2027-02-28")
  tab.click("Save letter")
  expect progress(tab) == ["Came back Feb 28."]
}

test "on a phone the fields fit, and a date that's half retyped neither saves nor loses its reason" {
  set_time_limit(120s)
  tab = start_with_return()
  tab.resize(360, 740)
  begin_edit(tab, feb_24)
  expect not tab.overflows_horizontally(css(".form-dialog"))
  tab.press_in("Came back on", "backspace")
  tab.click("Save letter")
  expect tab.value("Came back on") == "" and missing(tab) == [feb_24]
  for key in ["0", "3", "0", "1"] { tab.press(key) }
  tab.click("Save letter")
  expect progress(tab) == ["Came back Mar 1. The reason was “Too many photos”."]
}

test "a letter that came back crosses nothing, until its return is cleared" {
  tab = start_own_log()
  receive(tab, "2027-02-20", "2027-02-25")
  send(tab, "2027-02-18")
  before = tab.texts(css("main"))
  expect tab.count(css(".frame .crossing")) == 1
  enter_return(tab, "Your letter of Feb 18", "2027-02-26")
  expect missing(tab) == ["Your letter of Feb 18"] and tab.count(css(".frame .crossing")) == 0
  expect figures(tab) == [first_guess, "5 days as a rule, 14 if it’s slow"]
  clear_return(tab, "Your letter of Feb 18")
  expect progress(tab) == ["Probably there, but no word yet."]
  expect missing(tab).is_empty() and tab.count(css(".frame .crossing")) == 1
  expect tab.texts(css("main")) == before
}

test "a question whose answer came back is on the visit's list again" {
  tab = start_own_log()
  plan(tab, "2027-03-07")
  receive(tab, "2027-02-01", "2027-02-06", asks: "How is Mom?")
  tab.click("We sent a letter")
  tab.type("Written on", "2027-02-20")
  tab.click("How is Mom?")
  tab.click("Save letter")
  expect tab.count(css("#answer li")) == 0
  enter_return(tab, "Your letter of Feb 20", "2027-02-26")
  expect tab.texts(css("#answer .quote")) == ["How is Mom?"]
  expect tab.texts(css("#answer .badge")) == ["Not there yet"]
}

test "a card that came back has to be mailed again" {
  tab = start_own_log()
  add_occasion(tab, "Birthday", "March", "25")
  tab.click("Log the card for Birthday")
  tab.type("Written on", "2027-02-22")
  tab.click("Save letter")
  expect tab.texts(css(".verdict")) == ["Mailed Feb 22"]
  enter_return(tab, "Your letter of Feb 22", "2027-02-27", reason: "No glitter")
  expect tab.texts(css(".verdict")) == ["Mail it by Tuesday, Mar 9"]
  tab.click("Log the card for Birthday")
  tab.click("Save letter")
  expect tab.texts(css(".verdict")) == ["Mailed Mar 1"]
}

test "We talked offers the question in a letter that came back, but not the letter" {
  tab = start_with_return()
  send(tab, "2027-02-25")
  tab.click("We talked")
  expect tab.texts(css("#marks strong")) == ["Feb 25"]
  expect tab.count(css("#ticks input")) == 1 and not tab.is_checked("Did the photos come?")
  tab.click("Cancel")
  expect missing(tab) == [feb_24]
}

test "a record that marks a letter can still be corrected once that letter has come back" {
  tab = start_own_log()
  send(tab, "2027-02-24")
  begin_talk(tab, "A call", "2027-02-26")
  tab.click("Hadn’t come: your letter of Feb 24")
  tab.click("Save record")
  enter_return(tab, feb_24, "2027-02-27")
  begin_edit(tab, "The call of Feb 26")
  expect tab.texts(css("#marks strong")) == ["Feb 24"]
  expect tab.texts(css("#marks .badge")) == ["Letter came back"]
}

test "Stop looking takes a returned letter off both lists, and a reload and a backup keep its return" {
  tab = start_with_return()
  tab.click("Stop looking")
  expect missing(tab).is_empty() and tab.count(css("#mail li")) == 0
  expect progress(tab) == [too_many_photos] and where_they_are(tab) == ["Came back Feb 27"]
  tab.reload()
  choose(tab, feb_24)
  expect missing(tab).is_empty() and progress(tab) == [too_many_photos]

  pick(tab, "Save a backup")
  other = open_tab("/", browser: "other")
  drop_backup(other, tab.downloads()[0].body)
  choose(other, feb_24)
  expect missing(other).is_empty() and progress(other) == [too_many_photos]
  other.click("Keep looking")
  expect other.texts(css("#missing .why")) == [too_many_photos]
  expect other.count(css("#mail li")) == 1
}

test "after Stop looking, correcting the return doesn't list it, and clearing it undoes both" {
  tab = start_with_return()
  tab.click("Stop looking")
  begin_edit(tab, feb_24)
  tab.type("Came back on", "2027-02-26")
  tab.click("Save letter")
  expect missing(tab).is_empty()
  clear_return(tab, feb_24)
  expect progress(tab) == ["In the mail, due about Mar 3."]
}

// The page wrote this before it had returns. Ours of Jan 4 is given up on, and that of Jan 11
// hadn't come at a visit today.
const old_log = `{"name":"Rosa","letters":[{"id":1,"direction":"outward","written":20822,"arrival":"given_up","about":"","questions":[{"number":1,"text":"Boots?","is_settled":false}],"mentions":[],"answers":[]},{"id":2,"direction":"outward","written":20829,"arrival":"unknown","about":"","questions":[],"mentions":[],"answers":[]},{"id":3,"direction":"outward","written":20873,"arrival":"unknown","about":"","questions":[],"mentions":[],"answers":[]}],"visits":[],"occasions":[],"talks":[{"id":4,"kind":"visit","day":20878,"note":"","marks":[{"letter":2,"word":"had_not_come"}],"ticks":[],"told_of":[]}],"next_id":5}`

test "an old log opens as it did, and a letter that was given up on is listed while it has a return" {
  tab = open_saved(old_log)
  expect where_they_are(tab)
    == ["In the mail, due about Mar 3", "May have gone missing", "Given up as lost"]
  expect tab.texts(css("#mail li")) == ["Ask whether your letter of Jan 11 came."]
  enter_return(tab, "Your letter of Jan 4", "2027-02-27")
  expect missing(tab) == ["Your letter of Jan 4", "Your letter of Jan 11"]
  clear_return(tab, "Your letter of Jan 4")
  expect progress(tab) == ["Given up as lost."] and missing(tab) == ["Your letter of Jan 11"]
}

// The page wrote this while a return still offered "It got there", which was pressed for both
// letters. "Stop looking" had been pressed for the first.
const log_with_got_there = `{"name":"Rosa","letters":[{"id":1,"direction":"outward","written":20872,"arrival":{"confirmed":20878},"about":"","questions":[],"mentions":[],"answers":[],"came_back":{"day":20876,"reason":"","is_given_up":true}},{"id":2,"direction":"outward","written":20873,"arrival":{"confirmed":20878},"about":"","questions":[],"mentions":[],"answers":[],"came_back":{"day":20876,"reason":"","is_given_up":false}}],"visits":[],"occasions":[],"talks":[],"next_id":3}`

test "in an old backup, a return wins over It got there" {
  tab = open_tab("/")
  drop_backup(tab, log_with_got_there)
  expect where_they_are(tab) == ["Came back Feb 27", "Came back Feb 27"] and missing(tab).is_empty()
  expect tab.texts(css("#mail li")) == ["Tell Rosa that your letter of Feb 24 came back."]
}

type Word = arrival_date | got_there | reply | record

test "an acknowledged letter that came back isn't missing, reads as any return does, and is timed as it was" {
  tab = start_own_log()
  send(tab, "2027-02-24")
  heard = match each(Word.all) {
    :arrival_date => {
      begin_edit(tab, feb_24)
      tab.type("Arrived on (if you know)", "2027-02-26")
      tab.click("Save letter")
      "Arrived Feb 26, after 2 days"
    }
    :got_there => {
      tab.click("It got there")
      "Had arrived by Mar 1"
    }
    :reply => {
      begin_reply(tab, "2027-02-26", "2027-03-01")
      mention(tab, "Feb 24", feb_24)
      tab.click("Save letter")
      "Had arrived by Feb 26"
    }
    :record => {
      begin_talk(tab, "A call", "2027-02-28")
      tab.click("Had come: your letter of Feb 24")
      tab.click("Save record")
      "Had arrived by Feb 28"
    }
  }

  delays = tab.texts(css(".delays"))
  enter_return(tab, feb_24, "2027-02-27", reason: "Too many photos")
  expect missing(tab).is_empty() and tab.count(css("#mail li")) == 1
  expect progress(tab) == [too_many_photos]
  expect tab.is_visible("There’s also word that it got there, so it isn’t listed as missing.")
  expect tab.texts(css(".delays")) == delays
  clear_return(tab, feb_24)
  expect progress(tab) == ["{heard}."] and tab.count(css("#mail li")) == 0
}

test "a form that was opened before another tab entered the return doesn't erase it" {
  first = start_own_log()
  send(first, "2027-02-24")
  begin_edit(first, feb_24)
  enter_return(open_tab("/"), feb_24, "2027-02-27")
  first.click("Save letter")
  expect first.texts(role(:alert))
    == ["This letter has been changed since you opened it. Cancel, and open it again."]
  expect missing(first) == [feb_24]
}

const card = "Your letter of Feb 10"
const tell_of_card = "Tell Rosa that your letter of Feb 10 came back. The reason was “No glitter”."
const ten_days = "10 days as a rule, 14 if it’s slow"

// Our birthday card answers Rosa's question and asks one, but comes back.
fn start_with_returned_card() -> BrowserTab {
  tab = start_own_log()
  add_occasion(tab, "Birthday", "March", "25")
  receive(tab, "2027-02-01", "2027-02-06", asks: "How is Mom?")
  tab.click("Log the card for Birthday")
  tab.type("Written on", "2027-02-10")
  tab.type("Question 1", "Did the photos come?")
  for label in ["How is Mom?", "Save letter"] { tab.click(label) }
  enter_return(tab, card, "2027-02-15", reason: "No glitter")
  tab
}

// Rosa writes that they sent it back.
fn start_with_mentioned_card() -> BrowserTab {
  tab = start_with_returned_card()
  begin_reply(tab, "2027-02-20", "2027-02-25")
  mention(tab, "Feb 10", "Your letter of Feb 10: Birthday card (came back)")
  tab.click("Save letter")
  choose(tab, card)
  tab
}

fn expect_undelivered_card(tab: BrowserTab) {
  expect tab.texts(css(".verdict")) == ["Mail it by Tuesday, Mar 9"]
  expect tab.texts(css("#visit .quote")) == ["Did the photos come?", "How is Mom?"]
  expect tab.texts(css("#visit .badge")) == ["May be lost", "Not there yet"]
  expect progress(tab) == ["Came back Feb 15. The reason was “No glitter”."]
  expect missing(tab).is_empty() and figures(tab)[0] == ten_days
}

test "a card that came back isn't delivered just because a reply mentions it" {
  tab = start_with_mentioned_card()
  expect_undelivered_card(tab)
  expect tab.texts(css("#mail li p:first-child")) == [tell_of_card]
  expect where_they_are(tab)[1] == "Came back Feb 15"
}

test "Stop looking takes a returned card that's mentioned off the visit's list, and clearing its return delivers it" {
  tab = start_with_mentioned_card()
  tab.click("Stop looking")
  expect tab.count(css("#mail li")) == 0
  expect_undelivered_card(tab)

  clear_return(tab, card)
  expect progress(tab) == ["Had arrived by Feb 20."]
  expect tab.texts(css(".verdict")) == ["Mailed Feb 10"]
  expect tab.texts(css("#visit .quote")) == ["Did the photos come?"]
  expect tab.texts(css("#visit .badge")) == ["Overlooked"] and figures(tab)[0] == ten_days
}

test "both forms tell a letter that came back, and its question, from one that was sent again" {
  tab = start_with_returned_card()
  send(tab, "2027-02-16", asks: "Did the photos come?")
  begin_reply(tab, "2027-02-20", "2027-02-25")
  expect tab.texts(css(".answers label"))
    == ["Did the photos come? Asked Feb 10 Letter came back", "Did the photos come? Asked Feb 16"]

  marked = "Your letter of Feb 10: Birthday card (came back)"
  tab.type("Letters it mentions", "Feb")
  expect tab.texts(css("dialog [role=option]")) == ["Your letter of Feb 16", marked]
  tab.click(role(:option, marked))
  expect tab.is_visible("Remove: {marked}")

  for label in ["Cancel", "Discard", "We talked"] { tab.click(label) }
  expect tab.texts(css("#ticks label")) == [
    "How is Mom? Rosa asked Feb 1",
    "Did the photos come? You asked Feb 10 Letter came back",
    "Did the photos come? You asked Feb 16",
  ]
}

fn buttons(tab: BrowserTab) -> List<Text> { tab.texts(css("#details .row button")) }

test "a letter that came back doesn't offer It got there" {
  tab = start_with_return()
  expect buttons(tab) == ["Edit", "Delete"]
  expect tab.texts(css("#missing .row button")) == ["Stop looking"]
  tab.click("Stop looking")
  expect buttons(tab) == ["Keep looking", "Edit", "Delete"]
  clear_return(tab, feb_24)
  expect buttons(tab) == ["It got there", "Edit", "Delete"]
}

test "Keep looking and Not sure it got there each leave alone what the other takes back" {
  tab = start_own_log()
  send(tab, "2027-02-24")
  tab.click("It got there")
  enter_return(tab, feb_24, "2027-02-27")
  for label in ["Stop looking", "Keep looking"] { tab.click(label) }
  expect missing(tab).is_empty() and tab.count(css("#mail li")) == 1
  expect buttons(tab) == ["Not sure it got there", "Stop looking", "Edit", "Delete"]
  for label in ["Stop looking", "Not sure it got there"] { tab.click(label) }
  expect missing(tab).is_empty() and tab.count(css("#mail li")) == 0
  tab.click("Keep looking")
  expect missing(tab) == [feb_24]
}

test "a return that's entered after word that the letter had come lifts the blame" {
  tab = start_own_log()
  send(tab, "2027-02-10", asks: "Photos?")
  begin_talk(tab, "A call", "2027-02-20")
  for label in ["Had come: your letter of Feb 10", "Save record"] { tab.click(label) }
  receive(tab, "2027-02-22", "2027-02-27")
  expect tab.texts(css("#ask .badge")) == ["Overlooked"]

  enter_return(tab, "Your letter of Feb 10", "2027-02-25")
  expect missing(tab).is_empty() and tab.texts(css("#ask .badge")) == ["May be lost"]
  expect tab.texts(css("#mail li")) == ["Tell Rosa that your letter of Feb 10 came back."]

  begin_edit(tab, "Rosa’s letter of Feb 22")
  for label in ["Photos?", "Save letter"] { tab.click(label) }
  choose(tab, "Your letter of Feb 10")
  expect tab.texts(css("#details .badge")) == ["Answered"] and tab.count(css("#ask li")) == 0
}

const feb_10 = "Your letter of Feb 10"
const tell_of_feb_10 = "Tell Rosa that your letter of Feb 10 came back."

// Ours of Feb 10 came back on Feb 15, and Rosa's of Feb 20 mentions it.
fn start_with_mentioned_return() -> BrowserTab {
  tab = start_own_log()
  send(tab, "2027-02-10")
  enter_return(tab, feb_10, "2027-02-15")
  begin_reply(tab, "2027-02-20", "2027-02-25")
  mention(tab, "Feb 10", "{feb_10} (came back)")
  tab.click("Save letter")
  tab
}

test "a letter that came back is missing once the reply that mentions it is deleted, until Undo" {
  tab = start_with_mentioned_return()
  expect missing(tab).is_empty()
  tab.click("Delete")
  expect missing(tab) == [feb_10] and figures(tab)[0] == first_guess
  tab.click("Undo")
  expect missing(tab).is_empty() and figures(tab)[0] == ten_days
  expect tab.texts(css("#mail li")) == [tell_of_feb_10]
}

test "Stop looking for a return outlasts the reply that mentions the letter, but not the return" {
  tab = start_with_mentioned_return()
  choose(tab, feb_10)
  tab.click("Stop looking")
  expect tab.is_visible("Taken off the list.")
  choose(tab, "Rosa’s letter of Feb 20")
  tab.click("Delete")
  expect missing(tab).is_empty() and tab.count(css("#mail li")) == 0
  clear_return(tab, feb_10)
  expect progress(tab) == ["Probably there, but no word yet."] and missing(tab).is_empty()
}

test "a question whose answer came back can be answered again, once its letter is mentioned" {
  tab = start_own_log()
  answer_on(tab, "2027-02-10")
  enter_return(tab, feb_10, "2027-02-15")
  tab.click("We sent a letter")
  expect tab.count(css(".answers label")) == 0
  mention(tab, "Feb 1", "Rosa’s letter of Feb 1")
  for label in ["How is Mom?", "Save letter"] { tab.click(label) }
  expect tab.count(css("#answer li")) == 0 and missing(tab) == [feb_10]
  expect tab.texts(css("#mail li")) == [tell_of_feb_10]
}

test "a reply can't mention a letter that came back, if a later call says that it hadn't come" {
  tab = start_own_log()
  send(tab, "2027-02-10")
  begin_talk(tab, "A call", "2027-02-22")
  for label in ["Hadn’t come: your letter of Feb 10", "Save record"] { tab.click(label) }
  enter_return(tab, feb_10, "2027-02-15")
  begin_reply(tab, "2027-02-20", "2027-02-25")
  mention(tab, "Feb 10", "{feb_10} (came back)")
  tab.click("Save letter")
  expect tab.texts(css("form .alert")) == [
    "The call of Feb 22 says that your letter of Feb 10 hadn’t come, so it can’t have come by Feb 20.",
  ]
  expect tab.count(css(".flight")) == 1
}
