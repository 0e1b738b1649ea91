// What holds of both forms. Today is Monday, March 1, 2027.
import test_tabs { BrowserTab, css }
import ./helpers { send, start_own_log }

with test_tabs

fn where_from(tab: BrowserTab) -> List<Text> { tab.texts(css("#letters .sender")) }

test "on a phone, no Undo lies over the next form's buttons" {
  set_time_limit(120s)
  tab = start_own_log()
  for written in ["2027-02-01", "2027-02-20"] { send(tab, written, asks: "Any news by {written}?") }
  tab.resize(390, 664)
  expect tab.is_visible("Undo")
  tab.click("A letter came")
  expect tab.count(css(".toast")) == 0
  tab.press("f8")
  expect tab.is_focused("Written on")

  tab.type("Written on", "2027-02-24")
  tab.click("Save letter")
  expect where_from(tab) == ["Rosa", "Home", "Home"]
  tab.click("Undo")
  expect where_from(tab) == ["Home", "Home"] and not tab.is_visible("Undo")

  send(tab, "2027-02-26")
  expect tab.is_visible("Undo")
  tab.click("We talked")
  expect tab.count(css(".toast")) == 0
}
