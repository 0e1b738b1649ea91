// What holds of both forms. Today is Monday, March 1, 2027.
import test_tabs { BrowserTab, css }
import ./helpers {
  begin_talk, call, choose, day_of, log_with, open_log, ours, send, start_own_log, theirs,
}

with test_tabs

fn where_from(tab: BrowserTab) -> List<Text> { tab.texts(css("#letters .sender")) }

test "on a phone, no Undo lies over the next form's buttons" {
  set_time_limit(120s)
  tab = start_own_log()
  for written in ["2027-02-01", "2027-02-20"] { send(tab, written, asks: "Any news by {written}?") }
  tab.resize(390, 664)
  expect tab.is_visible("Undo")
  tab.click("A letter came")
  expect tab.count(css(".toast")) == 0
  tab.press("f8")
  expect tab.is_focused("Written on")

  tab.type("Written on", "2027-02-24")
  tab.click("Save letter")
  expect where_from(tab) == ["Rosa", "Home", "Home"]
  tab.click("Undo")
  expect where_from(tab) == ["Home", "Home"] and not tab.is_visible("Undo")

  send(tab, "2027-02-26")
  expect tab.is_visible("Undo")
  tab.click("We talked")
  expect tab.count(css(".toast")) == 0
}

table Opener  | label: Str                   | chosen: Str {
  sent        | "We sent a letter"           | ""
  came        | "A letter came"              | ""
  talked      | "We talked"                  | ""
  awaited     | "It has come"                | ""
  card        | "Log the card for Birthday"  | ""
  past_visit  | "Record the visit of Feb 21" | ""
  edit_letter | "Edit"                       | "Your letter of Feb 20"
  edit_record | "Edit"                       | "The call of Feb 22"
}

// A log that has a button for each way of opening a form.
fn start_with_every_opener() -> BrowserTab {
  letters = [theirs(1, day_of("2027-01-04")), ours(2, day_of("2027-02-20"), asks: ["Boots?"])]
  var log = log_with(letters, [call(day_of("2027-02-22"))])
  log.plan_visit(day_of("2027-02-21"), day_of("2027-02-01"))
  log.add_occasion("Birthday", 3, 25)
  open_log(log)
}

test "however a form is opened, no change can be undone from it, and one that's unsaved is warned of" {
  set_time_limit(3m)
  (opener, is_by_key, is_full) = (each(Opener.all), each(true, false), each(true, false))
  tab = start_with_every_opener()
  if not opener.chosen.is_empty() { choose(tab, opener.chosen) }
  tab.set_storage_full(is_full)
  tab.click("Mark settled: Boots?")
  expect tab.is_visible("Undo")
  if is_by_key { tab.press_in(opener.label, "enter") } else { tab.click(opener.label) }
  expect tab.count(css(".toast")) == 0
  expect tab.has_text(css(".form-dialog"), "couldn’t save your last change") == is_full

  tab.click("Cancel")
  expect not tab.is_visible("Undo") and tab.count(css("#ask li")) == 0
  expect tab.has_text(css("main"), "couldn’t save your last change") == is_full
}

test "each form has its own words for a date that it can't take" {
  tab = start_own_log()
  send(tab, "1969-12-31")
  expect tab.texts(css("form .alert")) == ["One of the dates is before 1970. Check its year."]

  for label in ["Cancel", "Discard"] { tab.click(label) }
  begin_talk(tab, "A call", "2027-02-20")
  tab.type("Date of letter 1", "2200-01-01")
  tab.click("Save record")
  expect tab.texts(css("form .alert"))
    == ["One of the dates is before 1970, or far in the future. Check its year."]
  tab.type("Date of letter 1", "2027-03-05")
  tab.click("Save record")
  expect tab.texts(css("form .alert"))
    == ["The call of Feb 20 can’t speak of Rosa’s letter of Mar 5, which hadn’t been written yet."]
}
