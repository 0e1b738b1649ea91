import test_tabs { BrowserTab, css }
import ./helpers { day_of, figures, open_log, ours, theirs }
import ./log { Log }

with test_tabs

// Our letters went weekly from `first`, and took these numbers of days. Then came a long silence,
// and one reply that mentions ten more, with no dates. Rosa's birthday is April 1.
fn open_after_silence(first: Str, days: [Int]) -> BrowserTab {
  var log = Log("Rosa")
  for week, took in days {
    written = day_of(first) + week * 7
    _ = log.add(ours(0, written, arrival: :dated(written + took)))
  }

  var mentions = List<Int>()
  for week in 0..10 {
    mentions.push(log.add(ours(0, day_of("2026-10-05") + week * 7)))
  }

  _ = log.add(
    theirs(0, day_of("2027-01-04"), arrival: :dated(day_of("2027-01-09")), mentions: mentions)
  )
  log.add_occasion("Birthday", 4, 1)

  open_log(log)
}

test "a reply that mentions ten undated letters doesn't make the page forget the delay" {
  tab = open_after_silence("2026-09-01", [8, 9, 10])
  expect figures(tab) == ["9 days as a rule, 10 if it’s slow", "5 days as a rule, 14 if it’s slow"]
  expect tab.texts(css(".basis"))[0] == "Learned from 3 letters."
  expect tab.texts(css(".verdict")) == ["Mail it by Saturday, Mar 20"]
}

test "the delay comes from the last twelve letters with arrival dates, however old" {
  tab = open_after_silence("2026-06-01", List.filled(2, 30) + List.filled(12, 9))
  expect figures(tab)[0] == "9 days as a rule, 9 if it’s slow"
  expect tab.texts(css(".basis"))[0] == "Learned from 12 letters."
}
