import test_tabs { BrowserTab, css, open_tab, role, wait }
import ./helpers {
  begin_edit, begin_reply, choose, drop_backup, erase_log, mention, missing, pick, progress, send,
  start_own_log,
}

with test_tabs

fn standing_in(tab: BrowserTab, title: Str) -> List<Text> {
  choose(tab, title)
  tab.texts(css("#details .badge"))
}

test "a question is crossed, then overlooked, then answered, as the replies come" {
  tab = start_own_log()
  send(tab, "2027-02-10", asks: "Do you need boots?")
  begin_reply(tab, "2027-02-12", "2027-02-15")
  tab.click("Save letter")
  expect standing_in(tab, "Your letter of Feb 10") == ["Crossed"]

  begin_reply(tab, "2027-02-21", "2027-02-24")
  mention(tab, "feb 10", "Your letter of Feb 10")
  tab.type("If it says when your letter of Feb 10 arrived", "2027-02-19")
  tab.click("Save letter")
  expect standing_in(tab, "Your letter of Feb 10") == ["Overlooked"]
  expect tab.texts(css(".figure strong")) == ["9 days", "3 days"]

  begin_reply(tab, "2027-02-25", "2027-03-01")
  tab.click("Do you need boots?")
  tab.click("Save letter")
  tab.reload()
  expect standing_in(tab, "Your letter of Feb 10") == ["Answered"]
}

test "a letter that's spoken of is missing until it comes" {
  tab = start_own_log()
  begin_reply(tab, "2027-02-20", "2027-02-24")
  tab.type("If it speaks of an earlier letter from Rosa, that one’s date", "2027-02-01")
  tab.click("Save letter")
  expect missing(tab) == ["Rosa’s letter of Feb 1"]
  expect tab.texts(css("#missing .why"))
    == ["It was written 28 days ago, and even a slow letter should have come by now."]
  expect tab.texts(css("#mail p")) == ["Ask what was in Rosa’s letter of Feb 1, which hasn’t come."]

  // The family can't acknowledge a letter that it hasn't had.
  tab.click("We sent a letter")
  tab.type("Letters it mentions", "rosa")
  expect tab.texts(css("dialog [role=option]")) == ["Rosa’s letter of Feb 20"]
  tab.press("escape")
  tab.click("Cancel")

  tab.click("It has come")
  tab.click("Save letter")
  expect progress(tab) == ["Arrived Mar 1, after 28 days."]
  expect tab.is_visible("Nothing seems to be missing.")

  tab.click("Undo")
  begin_reply(tab, "2027-02-01", "2027-02-28")
  expect tab.is_visible("This is a letter that you’ve been waiting for.")
  tab.click("Save letter")
  expect tab.count(css(".flight")) == 2 and tab.is_visible("Nothing seems to be missing.")
}

test "a refused letter stays in the form, with the reason" {
  tab = open_tab("/")
  tab.click("A letter came")
  mention(tab, "proud", "Your letter of Jan 31: So proud of you")
  tab.click("Save letter")
  expect tab.has_text(css("form .alert"), "Enter the day it was written.")
  tab.type("Written on", "2027-02-05")
  tab.click("Save letter")
  expect tab.texts(css("form .alert")) == [
    "Danny’s letter of Feb 5 can’t mention your letter of Jan 31, which didn’t arrive until Feb 9.",
  ]
  expect tab.count(css(".flight")) == 12
  tab.type("Written on", "2027-02-09")
  tab.click("Save letter")
  expect tab.count(css(".flight")) == 13
}

test "only questions that the writer could have had are offered" {
  tab = open_tab("/")
  begin_reply(tab, "2027-02-16", "2027-02-20")
  expect tab.texts(css(".transit")) == ["That’s 4 days in the mail."]
  expect tab.texts(css(".answers label")) == [
    "How many photos can you keep? Asked Jan 16",
    "Did you get to see the dentist? Asked Jan 31",
  ]
}

test "leaving a half-filled form asks first, and the next one starts afresh" {
  tab = start_own_log()
  tab.click("We sent a letter")
  tab.type("What it’s about", "The garden")
  tab.press("escape")
  tab.click("Keep writing")
  expect tab.value("What it’s about") == "The garden"
  tab.click("Cancel")
  tab.click("Discard")
  tab.click("We sent a letter")
  expect tab.value("What it’s about") == "" and tab.value("Written on") == "2027-03-01"
  tab.click("Cancel")
  expect not tab.is_visible("Save letter") and tab.count(css(".flight")) == 0
}

test "a letter's questions can be changed afterward" {
  tab = start_own_log()
  send(tab, "2027-02-27", asks: "Boots?")
  tab.click("Edit")
  tab.click("Add a question")
  expect tab.is_focused("Question 2")
  tab.type("Question 2", "Books?")
  tab.click("Remove question 1")
  tab.click("Save letter")
  expect tab.texts(css("#details .question .quote")) == ["Books?"]
  expect tab.count(css(".flight")) == 1
}

test "two tabs can log letters at once" {
  first = start_own_log()
  second = open_tab("/")
  begin_reply(first, "2027-02-20", "2027-02-24")
  send(second, "2027-02-26")
  first.click("Save letter")
  expect first.count(css(".flight")) == 2 and second.count(css(".flight")) == 2
}

test "a letter that another tab has deleted isn't saved over something else" {
  first = start_own_log()
  send(first, "2027-02-26")
  first.click("Edit")
  second = open_tab("/")
  choose(second, "Your letter of Feb 26")
  second.click("Delete")
  send(second, "2027-02-10")
  first.click("Save letter")
  expect first.texts(css("form .alert")) == ["This letter has been deleted since you opened it."]
  expect second.texts(css("#details h2")) == ["Your letter of Feb 10"]
}

test "a mention of a letter that's been undone doesn't pass to the next one" {
  first = start_own_log()
  send(first, "2027-01-10")
  second = open_tab("/")
  begin_reply(second, "2027-02-20", "2027-02-24")
  mention(second, "jan", "Your letter of Jan 10")
  first.click("Undo")
  send(first, "2027-01-12")
  second.click("Save letter")
  expect missing(second) == ["Your letter of Jan 12"]
}

test "a mention of a letter that's been erased with the log doesn't pass to the next one" {
  first = start_own_log()
  send(first, "2027-01-10")
  second = open_tab("/")
  begin_reply(second, "2027-02-20", "2027-02-24")
  mention(second, "jan", "Your letter of Jan 10")
  erase_log(first)
  send(first, "2027-01-12")
  second.click("Save letter")
  expect missing(second) == ["Your letter of Jan 12"]
}

test "a mention in an open form doesn't pass to the letter that has the same id in a backup" {
  phone = open_tab("/", browser: "phone")
  pick(phone, "Save a backup")
  first = start_own_log()
  send(first, "2027-01-10")
  second = open_tab("/")
  begin_reply(second, "2027-02-20", "2027-02-24")
  mention(second, "jan", "Your letter of Jan 10")
  drop_backup(first, phone.downloads()[0].body)
  first.click("Replace")
  second.click("Save letter")
  expect first.count(css(".flight")) == 12
  expect second.has_text(
    css("form .alert"),
    "Your letter of Jan 10 has changed since you chose it.",
  )

  // The rest of the form is kept, and can be saved without the mention.
  second.press_in("Letters it mentions", "backspace")
  second.click("Save letter")
  expect second.texts(css("#details h2")) == ["Danny’s letter of Feb 20"]
  expect not second.has_text(css("#details"), "Mentions")
}

test "an answer in an open form doesn't pass to a question that's put in its place" {
  first = start_own_log()
  send(first, "2027-02-10", asks: "Boots?")
  second = open_tab("/")
  begin_reply(second, "2027-02-20", "2027-02-24")
  second.click("Boots?")
  for label in ["Edit", "Remove question 1", "Save letter", "Edit"] { first.click(label) }
  first.type("Question 1", "Books?")
  first.click("Save letter")
  second.click("Save letter")
  expect first.texts(css("#ask .quote")) == ["Books?"]
}

test "an arrival day that the form no longer shows isn't saved over another tab's" {
  first = start_own_log()
  send(first, "2027-02-10")
  second = open_tab("/")
  begin_reply(second, "2027-02-20", "2027-02-24")
  mention(second, "feb", "Your letter of Feb 10")
  second.type("If it says when your letter of Feb 10 arrived", "2027-02-12")
  first.click("Edit")
  first.type("Arrived on (if you know)", "2027-02-18")
  first.click("Save letter")
  second.click("Save letter")
  expect progress(first) == ["Arrived Feb 18, after 8 days."]
}

test "a form that was left open doesn't erase word from another tab that its letter came" {
  first = start_own_log()
  send(first, "2027-01-20")
  first.click("Edit")
  second = open_tab("/")
  second.click("It got there")
  first.type("What it’s about", "The garden")
  first.click("Save letter")
  expect first.has_text(css("form .alert"), "This letter has been changed since you opened it.")
  expect second.is_visible("Nothing seems to be missing.")
}

test "a letter with no word of it is missing, until a reply mentions it" {
  tab = start_own_log()
  send(tab, "2027-01-20")
  expect tab.texts(css("#missing .why"))
    == ["There’s been no word of it in 40 days, which is time enough for a reply."]

  begin_reply(tab, "2027-02-06", "2027-03-01")
  mention(tab, "jan", "Your letter of Jan 20")
  tab.click("Save letter")
  expect tab.is_visible("Nothing seems to be missing.")
  expect tab.texts(css(".figure strong")) == ["17 days", "23 days"]
  expect tab.texts(css(".basis"))[0]
    == "A cautious estimate from 1 letter, until 3 have arrival dates."
  expect tab.count(css(".delay.outward .limit")) == 1
    and tab.count(css(".delay.homeward .limit")) == 0
}

test "a draft in the example is dropped when another tab starts the family's log" {
  tab = open_tab("/")
  choose(tab, "Your letter of Jan 31")
  tab.click("Edit")
  expect tab.is_visible("Save letter")
  _ = start_own_log()
  expect tab.is_visible("Between home and Rosa") and not tab.is_visible("Save letter")
}

test "a form that was left open for days doesn't say that its letter had come when it opened" {
  tab = start_own_log()
  tab.click("A letter came")
  wait(48h)
  other = open_tab("/")
  send(other, "2027-03-02")
  tab.type("Written on", "2027-02-25")
  tab.type("Arrived on (if you know)", "")
  tab.type("Question 1", "How is Mom?")
  tab.click("Save letter")
  expect tab.texts(css("#details .badge")) == ["Crossed"]
  expect progress(tab) == ["Had arrived by Mar 3."]
}

test "what's typed stays in the form if its letter has gone" {
  tab = start_own_log()
  other = open_tab("/")
  send(other, "2027-02-26")
  begin_edit(tab, "Your letter of Feb 26")
  tab.type("Question 1", "Did the books come?")
  other.click("Undo")
  tab.click("Save letter")
  expect tab.is_visible("Save letter") and tab.value("Question 1") == "Did the books come?"
}

test "a reload asks first, but only if something has been typed and not saved" {
  tab = start_own_log()
  send(tab, "2027-02-26", asks: "Boots?")
  tab.click("Edit")
  tab.reload()
  expect tab.browser_messages().is_empty()
  tab.click("We sent a letter")
  tab.type("Question 1", "Did the books come?")
  tab.reload()
  expect tab.browser_messages() == ["Leave site?"]
}

type Opening = new_letter | edit_letter
type Meanwhile = nothing | confirm | delete | undo | erase | open_backup
type Ending = save | cancel | escape | reload

test "whatever happens, typing is saved, or still there, or given up after a warning" {
  set_time_limit(5m)
  (opening, meanwhile, ending) = (each(Opening.all), each(Meanwhile.all), each(Ending.all))
  other = start_own_log()
  pick(other, "Save a backup")
  send(other, "2027-01-20")
  tab = open_tab("/")
  choose(tab, "Your letter of Jan 20")
  tab.click(if opening == :new_letter { "We sent a letter" } else { "Edit" })
  tab.type("Question 1", "Books?")
  match meanwhile {
    :nothing => {}
    :confirm => other.click(css("#details button", text: "It got there"))
    :delete => other.click("Delete")
    :undo => other.click("Undo")
    :erase => erase_log(other)
    :open_backup => {
      drop_backup(other, other.downloads()[0].body)
      other.click("Replace")
    }
  }

  match ending {
    :save => tab.click("Save letter")
    :cancel => tab.click("Cancel")
    :escape => tab.press("escape")
    :reload => tab.reload()
  }

  if tab.is_visible("Keep writing") { tab.click("Keep writing") }
  is_saved = other.texts(css("#ask .quote")) == ["Books?"]
  is_in_form = tab.is_visible("Save letter") and tab.value("Question 1") == "Books?"
  expect is_saved or is_in_form or tab.browser_messages() == ["Leave site?"]
}
