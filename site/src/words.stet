// How the page puts dates, letters and their fates into words.
import locale
import ./calendar { to_date }
import ./clash { Clash }
import ./clock
import ./letter { Direction, Letter, Return }
import ./state
import ./talk { Talk }
import ./thread { Thread }
import ./trip { Doubt, Trip }

// The year is left out while it's this one.
pub fn date(day: Int) -> Text {
  is_this_year = to_date(day).year == to_date(clock.today).year
  locale.date(to_date(day), if is_this_year { :month_and_day } else { :medium })
}

pub fn days(count: Int) -> Text { count.with_noun("day", "days") }

pub fn from_now(day: Int) -> Text {
  match day - clock.today {
    0 => "today"
    1 => "tomorrow"
    count => "in {days(count)}"
  }
}

pub fn route(direction: Direction) -> Text {
  if direction == :outward { "Home to {state.log.name}" } else { "{state.log.name} to home" }
}

// A letter's name, to begin a sentence with.
pub fn title(letter: Letter) -> Text {
  owner = if letter.direction == :outward { "Your" } else { "{state.log.name}’s" }
  "{owner} letter of {date(letter.written)}"
}

// The same, for the middle of a sentence.
pub fn name(letter: Letter) -> Text {
  if letter.direction == :outward { "your letter of {date(letter.written)}" } else { title(letter) }
}

pub fn summary(letter: Letter) -> Text {
  if letter.about.is_empty() { title(letter) } else { "{title(letter)}: {letter.about}" }
}

// What a form says beside a letter that it offers, or one of its questions.
pub fn return_note(letter: Letter) -> Text? { letter.came_back.map(_ => "Letter came back") }

// A record's name, to go after "the".
pub fn talk_name(talk: Talk) -> Text { "{talk.kind.name} of {date(talk.day)}" }

pub fn talk_title(talk: Talk) -> Text { "The {talk_name(talk)}" }

// What a record says of a letter's trip, if anything.
pub fn said_of(talk: Talk, id: Int) -> Text? {
  if talk.told_of.has(id) { return "Had been written" }
  match try talk.marks.first_where(mark => mark.letter == id)?.word {
    :had_come => "Had come"
    :came_on(day) => "Had come, on {date(day)}"
    :had_not_come => "Hadn’t come"
  }
}

fn during(talk: Talk) -> Text {
  "{if talk.kind == :visit { "at" } else { "on" }} the {talk_name(talk)}"
}

pub fn progress(trip: Trip) -> Text {
  match trip.status {
    :arrived(day) => "Arrived {date(day)}, after {days(day - trip.letter.written)}"
    :had_by(day) => "Had arrived by {date(day)}"
    :in_the_mail => "In the mail, due about {date(trip.landing)}"
    :awaiting_word => "Probably there, but no word yet"
    :missing(_) => "May have gone missing"
    :given_up => "Given up as lost"
    :came_back(back) => "Came back {date(back.day)}"
  }
}

// The same as a sentence, and then the mailroom's reason if the letter came back.
pub fn progress_in_full(trip: Trip) -> Text {
  "{progress(trip)}.{if trip.status is :came_back(back) { reason_for(back) } else { "" }}"
}

// A sentence to put after another, or nothing if no reason was given.
pub fn reason_for(back: Return) -> Text {
  if back.reason.is_empty() { "" } else { " The reason was “{back.reason}”." }
}

pub fn doubt(letter: Letter, reason: Doubt) -> Text {
  age = days(clock.today - letter.written)
  match reason {
    :overdue => "It was written {age} ago, and even a slow letter should have come by now."
    :passed_over(day) =>
      "{state.log.name} wrote on {date(day)}, after it was due, and hasn’t mentioned it."
    :no_word => "There’s been no word of it in {age}, which is time enough for a reply."
    :had_not_come(talk) =>
      "{state.log.name} said {during(talk)} that it hadn’t come, and even a slow letter would have."
  }
}

pub fn standing(thread: Thread) -> Text {
  match thread.standing {
    :answered(reply) => "The answer is in {name(reply)}."
    :settled => {
      times = state.log.talks_settling(thread.id).map(talk => during(talk))
      if times.is_empty() {
        "You’ve dealt with it."
      } else {
        "You dealt with it {times.join(" and ")}."
      }
    }
    :overlooked(reply) => "{title(reply)} was written with this in hand, and doesn’t answer it."
    :undelivered => "The letter that asks this may never have arrived."
    :crossed(crossing) => {
      reply = crossing.other_than(thread.id.letter)
      is_certain = crossing.is_certain
        or (reply.direction == :homeward and crossing.outward.is_said_to_come_after(reply.written))
      how_sure = if is_certain { "was" } else { "was probably" }
      "{title(reply)} {how_sure} written before this arrived."
    }
    :waiting if thread.asked_in.direction == :outward => "No answer has come yet."
    :waiting => "You haven’t answered yet."
  }
}

pub fn contradiction(clash: Clash) -> Text {
  (talk, letter) = (talk_name(clash.talk), name(clash.letter))
  match clash.fault {
    :not_yet_written => "The {talk} can’t speak of {letter}, which hadn’t been written yet."
    :known_by(day) => "The {talk} says that {letter} hadn’t come, so it can’t have come by {known_by(clash.letter, day)}."
  }
}

// A day by which a letter had come, or the record of that day if one says so.
pub fn known_by(letter: Letter, day: Int) -> Text {
  source: read Talk? =
    state.log.talks.first_where(talk => talk.day == day and talk.says_had_come(letter.id))
  if source is some(talk) { "the {talk_name(talk)}" } else { date(day) }
}
