// Why a form can't be saved, and the checks that both forms make. refusal_words.stet explains each.
import time { Date }
import ./calendar { Day, from_date }
import ./letter { Letter }
import ./log { Log }
import ./talk { Talk }

pub type Refusal =
  // Either form can give these.
  | no_date
  | unlikely_year
  | in_the_future
  | changed_meanwhile
  | letter_changed(Letter)
  // These are the letter form's.
  | arrives_before_written
  | back_before_written
  | told_of_later_letter
  | mention_not_chosen
  | same_or_new(Text)
  | read_too_soon(reply: Letter, mentioned: Letter)
  // This is the record form's.
  | bad_arrival(talk: Talk, letter: Letter, day: Day, why: BadArrival)

pub type BadArrival = before_written | after_talk | after_word(Day) | already_dated(Day)

pub fn to_day(date: Date) -> Day { from_date(date) else fail Refusal.unlikely_year }

// Another tab may have changed a letter since it was chosen in the form. One that's been deleted is
// let through, since the form then drops what it said of that.
pub fn check_chosen(log: Log, chosen: Letter) {
  if log.letter(chosen.id) is some(current) and current != chosen {
    fail Refusal.letter_changed(chosen)
  }
}
