import test_tabs { css, open_tab }
import ./helpers { begin_talk, drop_backup, pick }

with test_tabs

test "the records are listed newest first, are in a backup, and open from the keyboard" {
  tab = open_tab("/")
  begin_talk(tab, "A visit", "2027-02-28")
  for label in [
    "Hadn’t come: your letter of Feb 27",
    "All the unmarked ones had come",
    "Save record",
  ] {
    tab.click(label)
  }

  for date in ["2027-02-28", "2027-02-02"] {
    begin_talk(tab, "A call", date)
    tab.click("Save record")
  }

  pick(tab, "Save a backup")
  phone = open_tab("/", browser: "phone")
  drop_backup(phone, tab.downloads()[0].body)
  expect phone.texts(css("#talks tbody .link"))
    == ["The call of Feb 28", "The visit of Feb 28", "The call of Feb 2", "The visit of Jan 3"]
  expect phone.is_visible("2 letters had come, 1 letter hadn’t come")
  expect phone.is_visible("1 letter had come, 1 question settled, 1 letter written by Danny")
  phone.press_in("The visit of Feb 28", "enter")
  expect phone.is_focused(css("#details"))
  expect phone.texts(css(".said")) == [
    "Had come: your letter of Jan 16",
    "Had come: your letter of Feb 17",
    "Hadn’t come: your letter of Feb 27",
  ]
}
