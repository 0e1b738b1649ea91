import test_tabs { BrowserTab, css, open_tab }
import ./helpers {
  add_occasion, choose, drop_backup, erase_log, open_saved, pick, plan, send, start_own_log,
  store_log,
}

with test_tabs

// Opens the example's letters as the family's own, by way of a backup.
fn adopt_example() -> BrowserTab {
  tab = open_tab("/")
  pick(tab, "Save a backup")
  drop_backup(tab, tab.downloads()[0].body)
  tab
}

test "changes to the example aren't saved" {
  tab = open_tab("/")
  tab.click("Stop looking")
  tab.reload()
  expect tab.is_visible("Stop looking") and tab.is_visible("This is an example family.")
}

test "a log of one's own starts empty, and is there after a reload" {
  tab = start_own_log()
  tab.reload()
  expect tab.count(css(".flight")) == 0 and not tab.is_visible("This is an example family.")
  expect tab.texts(css(".delay h2")) == ["Home to Rosa", "Rosa to home"]
  expect tab.texts(css(".basis")) == [
    "A first guess. Ask Rosa to note the day each letter comes.",
    "A first guess, until a letter comes.",
  ]
}

test "renaming keeps the letters, and a blank name is refused" {
  tab = adopt_example()
  pick(tab, "Change the name")
  tab.type("Their first name", "  ")
  expect tab.is_disabled("Save")
  tab.type("Their first name", "Dan")
  tab.click("Save")
  expect tab.is_visible("Between home and Dan") and tab.count(css(".flight")) == 12
}

test "erasing and replacing both ask first" {
  tab = adopt_example()
  pick(tab, "Erase the log")
  tab.click("Cancel")
  expect tab.count(css(".flight")) == 12
  pick(tab, "Erase the log")
  tab.click("Erase")
  drop_backup(tab, tab.downloads()[0].body)
  expect tab.is_visible("It has 12 letters, and replaces the 0 letters here.")
  expect tab.count(css(".flight")) == 0
  tab.click("Replace")
  expect tab.count(css(".flight")) == 12
}

test "a file that isn't a backup changes nothing" {
  tab = adopt_example()
  drop_backup(tab, `{"name":"some-package"}`)
  expect tab.is_visible("That isn’t a backup from this page, so nothing has changed.")
  expect tab.count(css(".flight")) == 12
}

test "a backup in which two questions share a number changes nothing" {
  tab = adopt_example()
  backup = tab.downloads()[0].body
  drop_backup(tab, backup.replace(`"number":2,"text"`, `"number":1,"text"`))
  expect tab.is_visible("That isn’t a backup from this page, so nothing has changed.")
  expect tab.count(css(".flight")) == 12
}

test "Undo doesn't erase what another tab has done since" {
  first = adopt_example()
  second = open_tab("/")
  first.click("Stop looking")
  choose(second, "Your letter of Feb 27")
  second.click("Delete")
  first.click("Undo")
  expect first.is_visible("The log has changed in another tab since then.")
  expect first.count(css(".flight")) == 11 and second.count(css(".flight .gone")) == 1
}

test "the page says when it can't save, or can't read what was saved" {
  tab = adopt_example()
  tab.set_storage_full(true)
  tab.click("Stop looking")
  expect tab.has_text(css(".alert"), "couldn’t save")
  tab.set_storage_full(false)
  other = open_saved("not a log", browser: "other")
  expect other.has_text(css(".alert"), "can’t be read")
}

test "a letter that couldn't be saved isn't called saved, and a reload asks first" {
  tab = start_own_log()
  tab.set_storage_full(true)
  send(tab, "2027-02-10")
  expect tab.has_text(css(".toast"), "This browser couldn’t save that change.")
  expect not tab.has_text(css("body"), "Letter saved.")
  tab.reload()
  expect tab.browser_messages() == ["Leave site?"]
}

type Change = letter | confirm | settle | visit | occasion | name | erase | backup

test "a reload either keeps a change or asks first, and asks only if it couldn't be saved" {
  set_time_limit(5m)
  (change, is_full) = (each(Change.all), each(true, false))
  tab = start_own_log()
  pick(tab, "Save a backup")
  send(tab, "2027-01-20", asks: "Boots?")
  before = tab.stored(:unsent, "log")
  tab.set_storage_full(is_full)
  match change {
    :letter => send(tab, "2027-02-10")
    :confirm => tab.click(css("#missing button", text: "It got there"))
    :settle => tab.click("Mark settled: Boots?")
    :visit => plan(tab, "2027-03-10")
    :occasion => add_occasion(tab, "Birthday", "January", "5")
    :name => {
      pick(tab, "Change the name")
      tab.type("Their first name", "Rose")
      tab.click("Save")
    }
    :erase => erase_log(tab)
    :backup => {
      drop_backup(tab, tab.downloads()[0].body)
      tab.click("Replace")
    }
  }

  is_kept = tab.stored(:unsent, "log") != before
  expect is_kept or is_full
  expect tab.has_text(css("body"), "couldn’t save that change") == not is_kept
  tab.reload()
  expect tab.browser_messages().is_empty() == is_kept
}

test "a backup of a log that can't be read has what was saved, and not the example" {
  tab = start_own_log()
  store_log(tab, `{"name":"Rosa","letters":[`)
  tab.reload()
  pick(tab, "Save a backup")
  expect tab.downloads()[0].text() == `{"name":"Rosa","letters":[`
}

test "whatever is saved, sound or damaged, the backup is the family's own" {
  tab = start_own_log()
  send(tab, "2027-01-20", asks: "Boots?")
  sound = tab.stored(:unsent, "log") else panic("the log has been saved")
  saved: Text = each(
    sound,
    sound.first_bytes(40),
    sound.replace(`"next_id":2`, `"next_id":1`),
    sound.replace("outward", "sideways"),
    "[]",
  )

  store_log(tab, saved)

  // Until it's reloaded, the page still has the last log that it could read.
  pick(tab, "Save a backup")
  expect tab.downloads()[0].text() == sound
  tab.reload()
  pick(tab, "Save a backup")
  expect tab.downloads()[1].text() == saved
}

test "a backup that has used up every id is refused, so letters can still be logged" {
  tab = start_own_log()
  drop_backup(tab, `{"name":"Rosa","letters":[],"next_id":9223372036854775807}`)
  if tab.is_visible("Replace") { tab.click("Replace") }
  erase_log(tab)
  send(tab, "2027-02-10")
  expect tab.count(css(".flight")) == 1
}
