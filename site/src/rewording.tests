// Changing the words of a question that's been answered or settled. Today is March 1, 2027.
import test_tabs { BrowserTab, css }
import ./helpers { begin_reply, choose, send, start_own_log }

// Our letter of Feb 1 asks this, and Rosa has answered. Leaves its form open.
fn edit_answered(asks: Str) -> BrowserTab {
  tab = start_own_log()
  send(tab, "2027-02-01", asks: asks)
  begin_reply(tab, "2027-02-12", "2027-02-17")
  tab.click(asks)
  tab.click("Save letter")
  choose(tab, "Your letter of Feb 1")
  tab.click("Edit")
  tab
}

test "a mended question isn't saved until it's called the same one, and is then still answered"
    with test_tabs {
  tab = edit_answered("Did the bokos come?")
  tab.type("Question 1", "Did the books come?")
  tab.click("Save letter")
  expect tab.texts(css("#details .question .quote")) == ["Did the bokos come?"]
  expect tab.texts(css("footer .alert"))
    == ["Say whether “Did the books come?” is the same question or a new one."]

  tab.click("It’s the same question")
  tab.click("Save letter")
  expect tab.texts(css("#details .question .quote")) == ["Did the books come?"]
  expect tab.texts(css("#details .badge")) == ["Answered"]
  expect tab.count(css("#ask")) == 0
}

test "a new question that's typed over an answered one is raised at the visit" with test_tabs {
  tab = edit_answered("Did the books come?")
  tab.type("Question 1", "When is your hearing?")
  tab.click("Save letter")
  expect tab.texts(css("#details .question .quote")) == ["Did the books come?"]

  tab.click("It’s a new question")
  tab.click("Save letter")
  expect tab.texts(css("#visit h3")) == ["Ask Rosa"]
  expect tab.texts(css("#ask .quote")) == ["When is your hearing?"]
  expect tab.texts(css("#ask .badge")) == ["Overlooked"]
  expect tab.texts(css("#details .progress")) == ["Had arrived by Feb 12."]
  expect tab.is_visible("Nothing seems to be missing.")
}
