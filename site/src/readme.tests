// The worked example in README.md, which has to come out the same on whatever day it's tried.
import test_tabs { css, wait }
import ./helpers { figures, missing, receive, send, start_own_log }

test "the README's example comes out as it says, today and in years to come" with test_tabs {
  wait(24h * each(0, 6, 306, 7_000))
  tab = start_own_log()
  send(tab, "2025-01-06", asks: "Did the photos come?")
  tab.click("We sent a letter")
  tab.type("Written on", "2025-02-03")
  tab.type("Arrived on (if you know)", "2025-02-12")
  tab.type("Question 1", "Do you need boots?")
  tab.click("Save letter")
  receive(tab, "2025-02-06", "2025-02-11", asks: "How is Mom?")

  expect figures(tab) == ["9 days as a rule, 14 if it’s slow", "5 days as a rule, 14 if it’s slow"]
  expect tab.texts(css(".basis"))
    == List.filled(2, "A cautious estimate from 1 letter, until 3 have arrival dates.")
  expect missing(tab) == ["Your letter of Jan 6, 2025"]
  expect tab.texts(css("#missing .why"))
    == ["Rosa wrote on Feb 6, 2025, after it was due, and hasn’t mentioned it."]
  expect tab.texts(css("#visit .quote"))
    == ["Did the photos come?", "Do you need boots?", "How is Mom?"]
  expect tab.texts(css("#visit .badge")) == ["May be lost", "Crossed", "Crossed"]

  receive(tab, "2025-02-20", "2025-02-25")
  expect tab.texts(css("#ask .quote")) == ["Do you need boots?", "Did the photos come?"]
  expect tab.texts(css("#ask .badge")) == ["Overlooked", "May be lost"]
  for label in ["Edit", "Do you need boots?", "Save letter"] { tab.click(label) }
  expect tab.texts(css("#ask .quote")) == ["Did the photos come?"]
}
