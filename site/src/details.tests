import test_tabs { css, open_tab }
import ./helpers { choose, progress }

with test_tabs

test "a chosen letter shows its questions and its ties, and the rest fade" {
  tab = open_tab("/")
  choose(tab, "Your letter of Jan 31")
  expect progress(tab) == ["Arrived Feb 9, after 9 days."]
  expect tab.texts(css("#details .question .why")) == [
    "Overlooked Danny’s letter of Feb 11 was written with this in hand, and doesn’t answer it.",
    "Answered The answer is in Danny’s letter of Feb 11.",
  ]
  expect tab.texts(css(".connection")) == [
    "Mentions Danny’s letter of Jan 20",
    "Mentions Danny’s letter of Jan 24",
    "Mentioned in Danny’s letter of Feb 11",
  ]
  expect tab.count(css(".flight.faded")) == 8
  expect tab.attribute(css(".mention:last-of-type"), "d") == "M660 72 Q671 38 682 72"

  choose(tab, "Your letter of Jan 31")
  expect not tab.is_visible(css("#details")) and tab.count(css(".faded")) == 0
}

test "a crossed reply isn't blamed, and can be followed" {
  tab = open_tab("/")
  choose(tab, "Your letter of Feb 17")
  expect tab.texts(css("#details .question .why"))
    == ["Crossed Danny’s letter of Feb 20 was probably written before this arrived."]
  expect tab.texts(css(".connection")) == ["Probably crossed Danny’s letter of Feb 20"]
  expect tab.count(css(".flight:not(.faded)")) == 2
  tab.click(css(".connection button"))
  expect tab.texts(css("#details h2")) == ["Danny’s letter of Feb 20"]
  tab.press("escape")
  expect not tab.is_visible(css("#details"))
}

test "the drawing counts each letter's open questions" {
  tab = open_tab("/")
  expect tab.texts(css(".flight .asks")) == ["1", "1", "1"]
}

test "deleting the reply that answered a question reopens it" {
  tab = open_tab("/")
  choose(tab, "Danny’s letter of Feb 11")
  expect tab.texts(css("#details .answered")) == ["Is Uncle Ray on your visitor list?"]
  tab.click("Delete")
  expect not tab.is_visible(css("#details"))
  expect tab.texts(css(".flight .asks")) == ["1", "2", "1"]
}

test "word that a letter got there can be taken back" {
  tab = open_tab("/")
  tab.click("Your letter of Jan 16")
  tab.click(css("#details button", text: "It got there"))
  expect progress(tab) == ["Had arrived by Mar 1."]
  tab.click("Not sure it got there")
  expect progress(tab) == ["May have gone missing."]
}
