import test_tabs { BrowserTab, css, open_tab, wait }
import ./helpers {
  begin_reply, begin_talk, choose, enter_return, mention, plan, send, start_own_log,
}

with test_tabs

// In a page test, today is Monday, March 1, 2027. It's drawn at x = 880, and a day is 11 wide.
fn numbers(tab: BrowserTab, selector: Str, names: [Str]) -> List<Int> {
  names.map(name => {
    text = tab.attribute(css(selector), name) else panic("{selector} has no {name}")
    text.to_float()?.round().to_int() else panic("{name} isn't a number")
  })
}

fn line_of(tab: BrowserTab, title: Str, part: Str = ".path") -> List<Int> {
  numbers(tab, "[aria-label^='{title}.'] {part}", ["x1", "y1", "x2", "y2"])
}

test "a letter runs from its writer's timeline to its reader's, between its two dates" {
  tab = open_tab("/")
  expect tab.count(css(".flight")) == 12
  expect line_of(tab, "Your letter of Jan 31") == [561, 252, 660, 72]
  expect line_of(tab, "Danny’s letter of Feb 11") == [682, 72, 726, 252]
  expect tab.attribute(css(".tick", text: "Feb 22"), "x") == "803"
}

test "only a letter with an arrival date has a solid line" {
  tab = open_tab("/")
  expect tab.count(css(".flight .guessed")) == 3
  expect line_of(tab, "Your letter of Feb 17") == [748, 252, 858, 72]
}

test "a letter in the mail has got as far as today, and a missing one stops short" {
  tab = open_tab("/")
  expect line_of(tab, "Your letter of Feb 27") == [858, 252, 880, 216]
  expect line_of(tab, "Your letter of Feb 27", part: ".ahead") == [880, 216, 968, 72]
  expect line_of(tab, "Your letter of Jan 16") == [396, 252, 464, 140]
  expect tab.count(css(".flight .lost")) == 1
}

test "a letter that came back turns round, is home on that day, and has a mark that's in the key" {
  tab = start_own_log()
  for written in ["2027-01-04", "2027-02-23"] { send(tab, written) }
  enter_return(tab, "Your letter of Feb 23", "2027-02-27")
  expect line_of(tab, "Your letter of Feb 23") == [814, 252, 836, 162]
  expect line_of(tab, "Your letter of Feb 23", part: ".way-back") == [836, 162, 858, 252]
  expect tab.count(css(".flight .lost")) == 1 and tab.count(css(".flight .returned")) == 1
  expect tab.texts(css(".legend li:has(.returned)")) == ["Came back"]

  tab.click(css("#missing li:last-child button", text: "Stop looking"))
  expect tab.count(css(".flight .gone .returned")) == 1
}

test "a letter that came back still turns round once a reply mentions it, and has no arc to that reply" {
  tab = start_own_log()
  send(tab, "2027-02-10")
  begin_reply(tab, "2027-02-20", "2027-02-25")
  mention(tab, "Feb 10", "Your letter of Feb 10")
  tab.type("If it says when your letter of Feb 10 arrived", "2027-02-12")
  tab.click("Save letter")
  expect tab.count(css(".frame .mention")) == 1 and tab.count(css(".flight .guessed")) == 0
  enter_return(tab, "Your letter of Feb 10", "2027-02-16")
  expect line_of(tab, "Your letter of Feb 10", part: ".guessed") == [671, 252, 704, 162]
  expect line_of(tab, "Your letter of Feb 10", part: ".way-back") == [704, 162, 737, 252]
  expect tab.count(css(".flight .returned")) == 1 and tab.count(css(".outward .landed")) == 0
  expect tab.count(css(".frame .mention")) == 0
  choose(tab, "Rosa’s letter of Feb 20")
  expect tab.count(css(".frame .mention")) == 0
}

test "a ring marks where two letters crossed" {
  tab = open_tab("/")
  expect tab.count(css(".frame .crossing")) == 2
  expect numbers(tab, ".frame .crossing:last-of-type", ["cx", "cy"]) == [807, 156]
}

test "the drawing moves on overnight" {
  tab = open_tab("/")
  wait(24h)
  expect line_of(tab, "Your letter of Feb 27")[3] == 198
}

test "the drawing reaches to a visit that's some way off" {
  tab = start_own_log()
  expect tab.is_visible("No letters yet.")
  plan(tab, "2027-04-30")
  expect tab.attribute(css(".visit"), "transform") == "translate(1540 0)"
  expect numbers(tab, ".frame svg", ["width"]) == [1584]
}

test "the arrow keys go through the letters in the order they were written" {
  tab = open_tab("/")
  expect tab.count(css(".flight[tabindex='0']")) == 1
  tab.press_in(css(".flight[tabindex='0']"), "left")
  expect tab.texts(css("#details h2")) == ["Danny’s letter of Feb 20"]
  tab.press("right")
  tab.press("right")
  expect tab.texts(css("#details h2")) == ["Your letter of Feb 27"]
}

fn is_in_sight(tab: BrowserTab, selector: Str) -> Bool {
  box = tab.bounding_box(css(selector))
  0.0 <= box.x <= 390.0 and 0.0 <= box.y <= 800.0
}

test "on a phone, the drawing opens at today, and scrolls to a letter that's just been logged" {
  set_time_limit(120s)
  tab = open_tab("/")
  tab.resize(390, 800)
  tab.reload()
  expect is_in_sight(tab, ".today")
  send(tab, "2026-06-01")
  expect is_in_sight(tab, ".flight[aria-pressed='true'] .envelope")
  expect is_in_sight(tab, "#details h2") and not is_in_sight(tab, ".today")
}

test "the example's past visit is drawn once, and picks out the letters that it speaks of" {
  tab = open_tab("/")
  expect tab.count(css(".visit")) == 2
  tab.click(css(".handle"))
  expect tab.texts(css("#details .answer")) == ["Yes, now that he has a second blanket."]
  expect tab.count(css(".flight:not(.faded)")) == 2
}

test "records that share a day are drawn apart, and the keys reach each, however old" {
  tab = start_own_log()
  for (kind, date) in [
    ("A visit", "2027-02-21"), ("A call", "2027-02-21"), ("A call", "2026-11-13"),
  ] {
    begin_talk(tab, kind, date)
    tab.click("Save record")
  }

  expect tab.attribute(css("#talk-3.call"), "transform") == "translate(132 0)"
  expect tab.attribute(css("#talk-1.visit"), "transform") == "translate(1232 0)"
  expect numbers(tab, "#talk-1 > rect", ["y", "height"]) == [67, 100]
  expect numbers(tab, "#talk-2 > line", ["y1", "y2"]) == [162, 252]

  tab.press("escape")
  expect tab.is_focused("The call of Nov 13, 2026.") and tab.count(css("#details")) == 0
  expect tab.count(css(".talk[tabindex='0']")) == 1
  tab.press_in(css(".talk[tabindex='0']"), "enter")
  expect tab.texts(css("#details h2")) == ["The call of Feb 21"]
  tab.press("left")
  expect tab.texts(css("#details h2")) == ["The visit of Feb 21"]
}
