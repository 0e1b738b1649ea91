// Letters of theirs that the family hears of before they come. Today is Monday, March 1, 2027.
import test_tabs { BrowserTab, css }
import ./helpers { begin_edit, begin_reply, begin_talk, figures, missing, receive, start_own_log }

with test_tabs

// Rosa's letter of Feb 22 speaks of an earlier one of Feb 12.
fn hear_of_feb_12(tab: BrowserTab) {
  begin_reply(tab, "2027-02-22", "2027-02-27")
  tab.type("If it speaks of an earlier letter from Rosa, that one’s date", "2027-02-12")
  tab.click("Save letter")
}

test "a letter that both a call and a reply tell of is awaited once, and filled in when it comes" {
  tab = start_own_log()
  begin_talk(tab, "A call", "2027-02-20")
  tab.click("Add a date")
  for field in 1..=2 { tab.type("Date of letter {field}", "2027-02-12") }
  tab.click("Save record")
  expect tab.count(css(".flight")) == 1 and missing(tab) == ["Rosa’s letter of Feb 12"]
  hear_of_feb_12(tab)
  expect tab.count(css(".flight")) == 2

  begin_reply(tab, "2027-02-12", "2027-03-01")
  expect tab.is_visible("This is a letter that you’ve been waiting for.")
  tab.click("Save letter")
  expect tab.count(css(".flight")) == 2 and missing(tab).is_empty()
  expect figures(tab)[1] == "17 days as a rule, 17 if it’s slow"
}

test "an awaited letter's question is kept once if it's filled in, and twice if it's joined" {
  tab = start_own_log()
  hear_of_feb_12(tab)
  begin_edit(tab, "Rosa’s letter of Feb 12")
  tab.type("Question 1", "Stamps?")
  tab.click("Save letter")

  is_joined = each(false, true)
  receive(tab, if is_joined { "2027-02-13" } else { "2027-02-12" }, "2027-03-01", asks: "Stamps?")
  if is_joined {
    tab.click("Edit")
    tab.type("Written on", "2027-02-12")
    tab.click("Save letter")
  }

  expect tab.count(css(".flight")) == 2
  expect tab.texts(css("#answer .quote")) == List.filled(if is_joined { 2 } else { 1 }, "Stamps?")
}
