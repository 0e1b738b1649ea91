// Today's date where the family lives, which moves on if the page is left open overnight.
import locale
import ./calendar { Day }

pub var today = read_today()

fn read_today() -> Day {
  date = locale.local_date(Clock.now()) else panic("the device has no date")
  calendar.from_date(date) else panic("the device's date is before 1970 or after 2199")
}

task keep_up {
  loop {
    await sleep(1m)
    @today = read_today()
  }
}
