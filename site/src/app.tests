// Tests of the whole page, on the example family. Today is Monday, March 1, 2027.
import test_tabs { css, open_tab }

with test_tabs

test "the delay each way is shown, with the letters that it came from" {
  tab = open_tab("/")
  expect tab.texts(css(".delay h2")) == ["Home to Danny", "Danny to home"]
  expect tab.texts(css(".figure"))
    == ["10 days as a rule, 12 if it’s slow", "5 days as a rule, 9 if it’s slow"]
  expect tab.texts(css(".basis")) == ["Learned from 3 letters.", "Learned from 6 letters."]
  expect tab.count(css(".delay.homeward circle")) == 6

  // The first letter took 10 days, on a scale of 14.
  expect tab.attribute(css(".delay.outward circle:first-of-type"), "cx") == "71.4%"
}

test "a missing letter leaves the list once it's acknowledged, and Undo brings it back" {
  tab = open_tab("/")
  expect tab.texts(css("#missing h3")) == ["Your letter of Jan 16"]
  expect tab.texts(css("#missing .why"))
    == ["Danny wrote on Feb 20, after it was due, and hasn’t mentioned it."]
  tab.click("It got there")
  expect tab.is_visible("Nothing seems to be missing.")
  expect tab.count(css(".flight .lost")) == 0
  tab.click("Undo")
  expect tab.texts(css("#missing h3")) == ["Your letter of Jan 16"]
}

test "a letter that's given up on is still drawn" {
  tab = open_tab("/")
  tab.click("Stop looking")
  expect tab.is_visible("Nothing seems to be missing.")
  expect tab.count(css(".flight .gone")) == 1
}

test "the page fits a phone, with a letter open" {
  tab = open_tab("/")
  tab.resize(360, 740)
  tab.click("Your letter of Jan 16")
  expect not tab.overflows_horizontally(css("html"))
}
