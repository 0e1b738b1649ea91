// Tying a letter to those that it answers and mentions. Today is Monday, March 1, 2027.
import test_tabs { BrowserTab, css }
import ./helpers {
  begin_edit, begin_reply, day_of, figures, log_with, mention, missing, open_log, ours, receive,
  send, start_own_log,
}

with test_tabs

const jan_4 = "Your letter of Jan 4"

// Ours of Jan 4 is missing, and the form is open for Rosa's of Feb 24.
fn start_reply() -> BrowserTab {
  tab = start_own_log()
  tab.click("We sent a letter")
  tab.type("Written on", "2027-01-04")
  tab.type("Question 1", "Books?")
  tab.click("Add a question")
  tab.type("Question 2", "Socks?")
  tab.click("Save letter")
  begin_reply(tab, "2027-02-24", "2027-03-01")
  tab
}

fn is_mentioned(tab: BrowserTab) -> Bool { tab.is_visible("Remove: {jan_4}") }

test "the mention that a tick added goes with the last tick for that letter" {
  tab = start_reply()
  for label in ["Books?", "Socks?", "Books?"] { tab.click(label) }
  expect is_mentioned(tab)
  tab.click("Socks?")
  expect not is_mentioned(tab)
  tab.click("Save letter")
  expect missing(tab) == [jan_4]
  expect tab.texts(css("#ask .badge")) == ["May be lost", "May be lost"]
  expect figures(tab)[0] == "7 days as a rule, 14 if it’s slow"
}

test "a mention that was chosen, or has been given an arrival date, outlasts its last tick" {
  tab = start_reply()
  is_chosen = each(true, false)
  if is_chosen { mention(tab, "Jan 4", jan_4) }
  tab.click("Books?")
  if not is_chosen {
    tab.type("If it says when your letter of Jan 4 arrived", "2027-01-12")
  }

  tab.click("Books?")
  expect is_mentioned(tab)
  tab.click("Save letter")
  expect missing(tab).is_empty()
}

const box = "Letters it mentions"
const choose_or_clear = "Choose a letter under “Letters it mentions”, or clear that box."

fn offered(tab: BrowserTab) -> List<Text> { tab.texts(css("dialog [role=option]")) }

test "a mention that's typed has to be chosen or cleared before the letter is saved" {
  set_time_limit(120s)
  tab = start_reply()
  tab.type("What it’s about", "The library")
  tab.type(box, "Jan 4")
  tab.click("Save letter")
  expect tab.count(css(".flight")) == 1 and tab.texts(css("form .alert")) == [choose_or_clear]
  expect tab.value(box) == "Jan 4" and tab.value("What it’s about") == "The library"

  tab.type(box, "1/4")
  expect offered(tab).is_empty() and tab.is_visible("No matches. Write a date like “Mar 1”.")
  tab.press("enter")
  expect tab.count(css(".flight")) == 1 and tab.value(box) == "1/4"

  is_chosen = each(true, false)
  if is_chosen { mention(tab, "January 4", jan_4) } else { tab.type(box, "") }
  tab.click("Save letter")
  expect tab.count(css(".flight")) == 2 and missing(tab).is_empty() == is_chosen
}

test "the month in full finds a letter" {
  tab = start_reply()
  tab.type(box, "January 4")
  expect offered(tab) == [jan_4]
}

type Form = new_reply | our_letter
type Saving = button | enter_in_box | enter_elsewhere

test "however a form is saved, it's refused just if the box has more than spaces in it" {
  set_time_limit(3m)
  (form, saving) = (each(Form.all), each(Saving.all))
  tab = start_own_log()
  send(tab, "2027-01-04")
  receive(tab, "2027-01-04", "2027-01-09")
  match form {
    :new_reply => begin_reply(tab, "2027-02-24", "2027-03-01")
    :our_letter => begin_edit(tab, jan_4)
  }

  for (typed, is_blank) in [("jan 4", false), (" ? ", false), (" \u{a0} ", true)] {
    tab.type(box, typed)
    tab.press("escape")
    match saving {
      :button => tab.click("Save letter")
      :enter_in_box => tab.press_in(box, "enter")
      :enter_elsewhere => tab.press_in("What it’s about", "enter")
    }

    expect tab.is_visible("Letter saved.") == is_blank
    if not is_blank {
      expect tab.value(box) == typed and tab.texts(css("form .alert")) == [choose_or_clear]
    }
  }
}

test "on a phone, refusing a mention that wasn't chosen brings its box into sight" {
  set_time_limit(120s)
  tab = start_reply()
  tab.resize(390, 664)
  tab.type(box, "1/4")
  tab.press_in("What it’s about", "enter")
  field = tab.bounding_box(box)
  expect 0.0 <= field.y and field.y + field.height <= tab.bounding_box(css(".form-dialog footer")).y
}

const months = [
  "January", "February", "March", "April", "May", "June", "July", "August", "September", "October",
  "November", "December",
]

test "each month finds the same letters at every length from its short name to its full one" {
  set_time_limit(3m)
  letters = List.filled_by(12, i => Letter {
    ..ours(0, day_of("2026-{(i + 1).zero_pad(2)}-04")),
    about: "Plans for {months[(i + 1) % 12]}",
  })

  tab = open_log(log_with(letters, []))
  tab.click("A letter came")
  for i, month in months {
    label = "Your letter of {month.first_bytes(3)} 4, 2026: Plans for {months[(i + 1) % 12]}"
    for size in 3..=month.size {
      name = month.first_bytes(size)
      tab.type(box, "{name} 4, 2026")
      expect offered(tab) == [label]

      // The letter before has the month in its words.
      tab.type(box, name.lower_ascii())
      expect offered(tab).size == 2 and offered(tab).has(label)
    }
  }
}

test "words that are only in the box for mentions don't make Cancel ask" {
  tab = start_own_log()
  send(tab, "2027-01-04")
  tab.click("A letter came")
  tab.type(box, "Jan")
  tab.click("Cancel")
  expect not tab.is_visible("Keep writing") and not tab.is_visible("Save letter")
}
