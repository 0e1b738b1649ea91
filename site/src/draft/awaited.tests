// Letters of theirs that the family hears of before they come. Today is Monday, March 1, 2027.
import test_tabs { BrowserTab, css }
import ../helpers {
  begin_edit, begin_reply, begin_talk, figures, missing, ours, question, receive, start_own_log,
  theirs,
}

test "a letter that's spoken of is awaited once, and filled in when it comes" {
  first = saved(Draft { ..received(190), told_of: to_date(180) })
  expect first == [theirs(1, 180), theirs(2, 190, arrival: :dated(200), mentions: [1])]
  expect saved(Draft { ..received(195), told_of: to_date(180) }, letters: first).size == 3
  expect saved(received(180), letters: first) == [theirs(1, 180, arrival: :dated(200)), first[1]]
}

test "a letter that was given the date of the one it speaks of can be put right" {
  letters = [theirs(1, 180, arrival: :dated(200))]
  draft = Draft { ..opened(letters[0], letters), written: to_date(190), told_of: to_date(180) }
  expect saved(draft, letters: letters)
    == [theirs(1, 190, arrival: :dated(200), mentions: [2]), theirs(2, 180)]
}

test "what had been heard of an awaited letter is kept when it comes" {
  heard = theirs(3, 180, mentions: [1], answers: [question(1, 1)], asks: ["Mom?", "Dog?"])
  letters = [ours(1, 100, asks: ["Boots?"]), ours(2, 110), Letter { ..heard, about: "News" }]
  var draft = received(180)
  draft.set_mentions([letters[1], letters[0]])
  draft.questions[0].text = "Car?"
  draft.add_question()
  draft.questions[1].text = "Dog?"
  whole = theirs(3, 180, arrival: :dated(200), mentions: [1, 2], answers: [question(1, 1)], asks: [
    "Mom?", "Dog?", "Car?",
  ])

  expect saved(draft, letters: letters) == letters[..2] + [Letter { ..whole, about: "News" }]
}

// Rosa's letter of Feb 22 speaks of an earlier one of Feb 12.
fn hear_of_feb_12(tab: BrowserTab) {
  begin_reply(tab, "2027-02-22", "2027-02-27")
  tab.type("If it speaks of an earlier letter from Rosa, that one’s date", "2027-02-12")
  tab.click("Save letter")
}

test "a letter that both a call and a reply tell of is awaited once, and filled in when it comes"
    with test_tabs {
  tab = start_own_log()
  begin_talk(tab, "A call", "2027-02-20")
  tab.click("Add a date")
  for field in 1..=2 { tab.type("Date of letter {field}", "2027-02-12") }
  tab.click("Save record")
  expect tab.count(css(".flight")) == 1 and missing(tab) == ["Rosa’s letter of Feb 12"]
  hear_of_feb_12(tab)
  expect tab.count(css(".flight")) == 2

  begin_reply(tab, "2027-02-12", "2027-03-01")
  expect tab.is_visible("This is a letter that you’ve been waiting for.")
  tab.click("Save letter")
  expect tab.count(css(".flight")) == 2 and missing(tab).is_empty()
  expect figures(tab)[1] == "17 days as a rule, 17 if it’s slow"
}

test "an awaited letter's question is kept once if it's filled in, and twice if it's joined"
    with test_tabs {
  tab = start_own_log()
  hear_of_feb_12(tab)
  begin_edit(tab, "Rosa’s letter of Feb 12")
  tab.type("Question 1", "Stamps?")
  tab.click("Save letter")

  is_joined = each(false, true)
  receive(tab, if is_joined { "2027-02-13" } else { "2027-02-12" }, "2027-03-01", asks: "Stamps?")
  if is_joined {
    tab.click("Edit")
    tab.type("Written on", "2027-02-12")
    tab.click("Save letter")
  }

  expect tab.count(css(".flight")) == 2
  expect tab.texts(css("#answer .quote")) == List.filled(if is_joined { 2 } else { 1 }, "Stamps?")
}
