import test_tabs { BrowserTab, css, open_tab }
import ./helpers { add_occasion, drop_backup, start_own_log }

with test_tabs

test "the birthday card's date is given and drawn, until the card is logged" {
  tab = open_tab("/")
  expect tab.texts(css(".stamp")) == ["Mar 25", "Jun 10"]
  expect tab.texts(css(".advice p"))[..2] == [
    "Mail it by Thursday, Mar 11",
    "That’s in 10 days. It allows 12 days for slow mail, and 2 to spare.",
  ]
  expect ["x1", "x2"].map(name => tab.attribute(css(".card-route line"), name) else "")
    == ["990", "1144"]

  tab.click("Log the card for Birthday")
  tab.click("Save letter")
  expect tab.texts(css(".advice p"))[..2] == ["Mailed Mar 1", "In the mail, due about Mar 11."]
  expect tab.count(css(".card-route line")) == 0
}

test "occasions are listed soonest first, each with its own advice" {
  tab = start_own_log()
  add_occasion(tab, "Birthday", "February", "29")
  add_occasion(tab, "Anniversary", "March", "10")
  add_occasion(tab, "Graduation", "March", "5")
  expect tab.texts(css(".advice h3")) == ["Graduation", "Anniversary", "Birthday"]
  expect tab.texts(css(".verdict"))
    == ["A card is likely to be late", "Mail it today", "Mail it by Saturday, Feb 12, 2028"]
  expect tab.has_text(css("#cards"), "One mailed today would get there about Mar 8.")
  expect tab.has_text(css("#cards"), "It allows a guess of 14 days")
  tab.click("Remove Anniversary")
  expect tab.texts(css(".advice h3")) == ["Graduation", "Birthday"]
}

test "the first occasion is a birthday in January, unless the form is told otherwise" {
  tab = start_own_log()
  tab.click("Add a day")
  tab.type("Day", "5")
  tab.click("Add")
  expect tab.texts(css(".advice h3")) == ["Birthday"] and tab.texts(css(".stamp")) == ["Jan 5"]
}

test "an occasion needs a name and a real day" {
  tab = start_own_log()
  add_occasion(tab, " ", "April", "3")
  expect tab.is_visible("Say what the occasion is.")
  for day in ["31", ""] {
    add_occasion(tab, "Birthday", "April", day)
    expect tab.is_visible("Enter a day that April has.")
  }

  expect tab.count(css(".occasion")) == 0
}

fn log_birthday_card(month: Str, day: Str) -> BrowserTab {
  tab = start_own_log()
  add_occasion(tab, "Birthday", month, day)
  tab.click("Log the card for Birthday")
  tab.click("Save letter")
  tab
}

test "a belated card doesn't cancel next year's" {
  tab = log_birthday_card("February", "27")
  expect tab.count(css(".flight")) == 1
  expect tab.texts(css(".verdict")) == ["Mail it by Friday, Feb 11, 2028"]
}

// This card was written on March 1, 2027, and saved as being for February 27, 2028.
test "a belated card that an old backup has down for next year doesn't cancel next year's" {
  tab = start_own_log()
  backup = `{"name":"Rosa","letters":[{"id":2,"direction":"outward","written":20878,`
    + `"arrival":"unknown","about":"Birthday card","questions":[],"mentions":[],"answers":[],`
    + `"card_for":{"occasion":1,"day":21241}}],"visits":[],`
    + `"occasions":[{"id":1,"name":"Birthday","month":2,"day":27}],"next_id":3}`
  drop_backup(tab, backup)
  tab.click("Replace")
  expect tab.count(css(".flight")) == 1
  expect tab.texts(css(".verdict")) == ["Mail it by Friday, Feb 11, 2028"]
}

test "a card counts for a day that's 182 days ahead, but not for one that's 182 behind" {
  (day, verdict) = each(("30", "Mailed Mar 1"), ("31", "Mail it by Saturday, Aug 14"))
  expect log_birthday_card("August", day).texts(css(".verdict")) == [verdict]
}

test "correcting a card's date can change the year that it counts for" {
  tab = log_birthday_card("August", "30")
  tab.click("Edit")
  tab.type("Written on", "2027-02-28")
  tab.type("Arrived on (if you know)", "2027-03-01")
  tab.click("Save letter")
  expect tab.texts(css(".verdict")) == ["Mail it by Saturday, Aug 14"]
}
