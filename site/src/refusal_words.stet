// What each form says when it can't be saved.
import ./refusal { Refusal }
import ./words

pub type Form = letter | record

pub fn explain(refusal: Refusal, form: Form) -> Text {
  match refusal {
    :no_date => match form {
      :letter => "Enter the day it was written. If it has no date, use the postmark."
      :record => "Enter the day on which you talked."
    }
    :unlikely_year => match form {
      :letter => "One of the dates is before 1970. Check its year."
      :record => "One of the dates is before 1970, or far in the future. Check its year."
    }
    :in_the_future => match form {
      :letter => "One of the dates is in the future."
      :record => "The day on which you talked can’t be in the future."
    }
    :changed_meanwhile =>
      "This {form.name} has been changed since you opened it. Cancel, and open it again."
    :letter_changed(letter) => {
      remedy = match form {
        :letter => "Take it out of the letters that this one mentions, and choose it again if it’s still the one."
        :record => "Take out what this record says of it, and put that back if it’s still right."
      }

      "{words.title(letter)} has changed since you chose it. {remedy}"
    }
    :arrives_before_written => "A letter can’t arrive before it was written."
    :back_before_written => "A letter can’t come back before it was written."
    :told_of_later_letter => "The earlier letter has to be dated before this one."
    :mention_not_chosen => "Choose a letter under “Letters it mentions”, or clear that box."
    :same_or_new(text) => "Say whether “{text}” is the same question or a new one."
    :read_too_soon(reply, mentioned) => {
      reason = if mentioned.written <= reply.written and mentioned.arrival is :dated(day) {
        "didn’t arrive until {words.date(day)}"
      } else {
        "hadn’t been written yet"
      }

      "{words.title(reply)} can’t mention {words.name(mentioned)}, which {reason}."
    }
    :bad_arrival(talk, letter, day, why) => {
      reason = match why {
        :before_written => "that’s before it was written"
        :after_talk => "that’s after the {talk.kind.name}"
        :after_word(by) => "it had come by {words.known_by(letter, by)}"
        :already_dated(known) => "it already has the date {words.date(known)}"
      }

      "The {words.talk_name(talk)} can’t say that {words.name(letter)} arrived on {words.date(day)}, since {reason}."
    }
  }
}
