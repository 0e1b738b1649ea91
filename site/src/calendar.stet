// Letters are dated to the day, so the rules count in whole days and never meet a time zone.
import time

// A count of days from January 1, 1970. The last one is December 31, 2199.
pub type Day = Int where 0 <= it <= 84_005

pub fn from_date(date: time.Date) -> Day? { Day.of(date.day_number()) }

// This takes any Int, since a day that's worked out, such as a deadline, may lie outside Day.
pub fn to_date(day: Int) -> time.Date { time.Date.from_day_number(day) }

// Day 3 was January 4, 1970, which was a Sunday.
pub fn is_sunday(day: Int) -> Bool {
  claim every date: time.Date {
    if time.epoch_day(date) == day { result == (time.weekday_of(date) == 7) }
  }

  day.floor_mod(7) == 3
}

test "a day and its date agree" (day: Day) {
  expect from_date(to_date(day)) == day
  expect is_sunday(day) == (to_date(day).weekday() == 7)
}

expect "{to_date(84_005)}" == "2199-12-31"
