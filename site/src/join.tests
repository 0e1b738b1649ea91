// Correcting a date can show that two letters of theirs are one. Today is March 1, 2027.
import test_tabs { BrowserTab, css }
import ./helpers { begin_reply, choose, start_own_log }

// Rosa's letter of Jan 10 is awaited. It has come, but was logged as Jan 11, and we've answered it.
fn start_with_mistyped_letter() -> BrowserTab {
  tab = start_own_log()
  begin_reply(tab, "2027-01-20", "2027-01-25")
  tab.type("If it speaks of an earlier letter from Rosa, that one’s date", "2027-01-10")
  tab.click("Save letter")
  begin_reply(tab, "2027-01-11", "2027-01-27")
  tab.type("Question 1", "How is Mom?")
  tab.click("Save letter")
  tab.click("We sent a letter")
  tab.type("Written on", "2027-02-01")
  tab.click("How is Mom?")
  tab.click("Save letter")
  tab
}

fn redate(tab: BrowserTab, title: Str, written: Str) {
  choose(tab, title)
  tab.click("Edit")
  tab.type("Written on", written)
}

fn expect_one_letter(tab: BrowserTab, title: Str, progress: Str) {
  expect tab.count(css(".flight.homeward")) == 2 and tab.is_visible("Nothing seems to be missing.")
  expect tab.texts(css("#details h2")) == [title]
  expect tab.texts(css("#details .progress")) == [progress]
  expect tab.texts(css("#details .connection"))
    == ["Mentioned in Rosa’s letter of Jan 20", "Mentioned in your letter of Feb 1"]
  expect tab.texts(css("#details .question .quote")) == ["How is Mom?"]
  expect tab.texts(css("#details .badge")) == ["Answered"]
}

test "a letter that's corrected to an awaited one's date is that letter, until Undo"
    with test_tabs {
  tab = start_with_mistyped_letter()
  redate(tab, "Rosa’s letter of Jan 11", "2027-01-10")
  tab.click("Save letter")
  expect_one_letter(tab, "Rosa’s letter of Jan 10", "Arrived Jan 27, after 17 days.")

  tab.click("Undo")
  expect tab.count(css(".flight.homeward")) == 3
  expect tab.texts(css("#missing h3")) == ["Rosa’s letter of Jan 10"]
}

test "so is an awaited letter that's corrected to the date of one that has come" with test_tabs {
  tab = start_with_mistyped_letter()
  redate(tab, "Rosa’s letter of Jan 10", "2027-01-11")
  tab.click("Save letter")
  expect_one_letter(tab, "Rosa’s letter of Jan 11", "Arrived Jan 27, after 16 days.")
}
