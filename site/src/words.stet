// How the page puts dates, letters and their fates into words.
import locale
import ./calendar { to_date }
import ./clock
import ./letter { Direction, Letter }
import ./state
import ./trip { Doubt, Trip }

// The year is left out while it's this one.
pub fn date(day: Int) -> Text {
  is_this_year = to_date(day).year == to_date(clock.today).year
  locale.date(to_date(day), if is_this_year { :month_and_day } else { :medium })
}

pub fn days(count: Int) -> Text { count.with_noun("day", "days") }

pub fn route(direction: Direction) -> Text {
  if direction == :outward { "Home to {state.log.name}" } else { "{state.log.name} to home" }
}

// A letter's name, to begin a sentence with.
pub fn title(letter: Letter) -> Text {
  owner = if letter.direction == :outward { "Your" } else { "{state.log.name}’s" }
  "{owner} letter of {date(letter.written)}"
}

pub fn progress(trip: Trip) -> Text {
  match trip.status {
    :arrived(day) => "Arrived {date(day)}, after {days(day - trip.letter.written)}"
    :had_by(day) => "Had arrived by {date(day)}"
    :in_the_mail => "In the mail, due about {date(trip.landing)}"
    :awaiting_word => "Probably there, but no word yet"
    :missing(_) => "May have gone missing"
    :given_up => "Given up as lost"
  }
}

pub fn doubt(letter: Letter, reason: Doubt) -> Text {
  age = days(clock.today - letter.written)
  match reason {
    :overdue => "It was written {age} ago, and even a slow letter should have come by now."
    :passed_over(day) =>
      "{state.log.name} wrote on {date(day)}, after it was due, and hasn’t mentioned it."
    :no_word => "There’s been no word of it in {age}, which is time enough for a reply."
  }
}
