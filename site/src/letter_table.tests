import test_tabs { css, open_tab }

with test_tabs

test "the newest letter comes first, with where it has got to" {
  tab = open_tab("/")
  expect tab.count(css("#letters tbody tr")) == 12
  expect tab.texts(css("#letters .sender"))[..3] == ["Home", "Danny", "Home"]
  expect tab.texts(css("#letters tbody tr > :last-child"))[..3] == [
    "In the mail, due about Mar 9",
    "Arrived Feb 25, after 5 days",
    "Probably there, but no word yet",
  ]
}

test "a letter can be found by its question, and opened" {
  tab = open_tab("/")
  tab.type("Search the letters", "dentist")
  expect tab.texts(css("#letters tbody .link")) == ["Jan 31"]
  tab.click("Jan 31, from Home")
  expect tab.texts(css("#details h2")) == ["Your letter of Jan 31"]
  expect tab.is_focused(css("#details"))
}
