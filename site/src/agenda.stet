// What to raise at the next visit.
import ./calendar { Day }
import ./letter { Letter, Question, QuestionId, is_read }
import ./report { Report }
import ./talk { Talk, is_visit_recorded }
import ./thread { Thread, is_answer, is_true_account }
import ./trip { Trip }

pub data Agenda {
  to_ask: List<Thread>,
  to_answer: List<Thread>,
  // The missing letters, and those that came back but have been acknowledged.
  to_check: List<Trip>,
  // Letters from home that won't be there in time, so their news will be new.
  to_tell: List<Trip>,
}

pub fn Agenda.size(self) -> Int {
  @to_ask.size + @to_answer.size + @to_check.size + @to_tell.size
}

pub spec fn Agenda.lists(self, id: QuestionId) -> Bool {
  (any thread in @to_ask { thread.id == id }) or any thread in @to_answer { thread.id == id }
}

pub fn Agenda.question_ids(self) -> List<QuestionId> {
  claim every id: QuestionId { result.has(id) == @lists(id) }

  @to_ask.map(thread => thread.id) + @to_answer.map(thread => thread.id)
}

// The family asks its own questions again, and answers the other side's.
spec fn Agenda.topics_from(self, letter: Letter) -> [Thread] {
  if letter.direction == :outward { @to_ask } else { @to_answer }
}

pub fn next_visit(visits: [Day], talks: [Talk], today: Day) -> Day? {
  claim if result is some(next) {
    next >= today and visits.has(next) and not is_visit_recorded(talks, next)
  }

  claim every day in visits {
    if day >= today and not is_visit_recorded(talks, day) { result is some(next) and next <= day }
  }

  visits.filter(day => day >= today and not is_visit_recorded(talks, day)).min()
}

// The latest past visit, if it has no record. One that was recorded without being planned counts
// too.
pub fn visit_to_record(visits: [Day], talks: [Talk], today: Day) -> Day? {
  claim every day: Day {
    (result == day)
      == (visits.has(day)
        and day < today
        and (every other in visits { other <= day or other >= today })
        and every talk in talks { talk.kind is :call or talk.day < day })
  }

  latest = try visits.filter(day => day < today).max()
  if talks.any(talk => talk.kind == :visit and talk.day >= latest) { none } else { latest }
}

// Whether a letter that nobody has heard of, and that isn't thought lost, is due too late.
spec fn is_due_too_late(trip: Trip, visit: Day?) -> Bool {
  trip.status is not :arrived(_) | :had_by(_) | :missing(_) | :given_up | :came_back(_)
    and visit is some(day)
    and trip.landing >= day
}

// Whether this letter answers the question, and can be counted on to be read before the visit.
spec fn brings_answer(trip: Trip, thread: Thread, visit: Day?) -> Bool {
  trip.letter.direction != thread.asked_in.direction
    and trip.letter.answers.has(thread.id)
    and match trip.letter.direction {
      :homeward => is_read(trip.letter)
      :outward => trip.status is not :missing(_) | :given_up | :came_back(_)
        and not is_due_too_late(trip, visit)
    }
}

pub fn Agenda.new(report: Report, visit: Day?) -> Agenda {
  // No open question is forgotten, and none that has been settled comes up again.
  claim every thread in report.threads {
    if thread.is_open() { result.topics_from(thread.asked_in).has(thread) }
  }

  claim every thread in result.to_ask {
    report.threads.has(thread)
      and thread.asked_in.direction == :outward
      and thread.standing is not :settled
  }

  claim every thread in result.to_answer {
    report.threads.has(thread)
      and thread.asked_in.direction == :homeward
      and thread.standing is not :settled
  }

  claim result.to_check == report.trips.filter(trip => {
    trip.status is :missing(_) or (trip.status is :came_back(back) and not back.is_given_up)
  })

  // Whatever the mail won't have brought by then is on the list too.
  claim every thread in report.threads {
    if thread.standing is :answered(_) {
      result.topics_from(thread.asked_in).has(thread)
        == every trip in report.trips { not brings_answer(trip, thread, visit) }
    }
  }

  // An answer that came back was never read, and they're told of a return until it's given up on.
  claim every thread in report.threads {
    spec is_undelivered = every trip in report.trips {
      trip.letter.came_back is not none or not trip.letter.answers.has(thread.id)
    }

    if thread.standing is :answered(_) and is_undelivered {
      result.topics_from(thread.asked_in).has(thread)
    }
  }

  claim every trip in report.trips {
    if trip.letter.came_back is some(back) { result.to_check.has(trip) == not back.is_given_up }
  }

  claim result.to_tell
    == report.trips.filter(it => it.letter.direction == :outward and is_due_too_late(it, visit))

  topics = report.threads.filter(it => it.is_open() or is_answer_held_up(report, it, visit))
  Agenda {
    to_ask: topics.filter(it => it.asked_in.direction == :outward).sorted_by(urgency),
    to_answer: topics.filter(it => it.asked_in.direction == :homeward).sorted_by(urgency),
    to_check: report.trips.filter(it => it.is_looked_for()),
    to_tell: report.trips.filter(it => it.letter.direction == :outward and comes_after(it, visit)),
  }
}

// What the mail has failed to carry comes before what it may yet bring.
fn urgency(thread: Thread) -> Int {
  match thread.standing {
    :overlooked(_) => 0
    :undelivered => 1
    else => 2
  }
}

// Whether it's been answered, but only in letters that may not have been read by the visit.
fn is_answer_held_up(report: Report, thread: Thread, visit: Day?) -> Bool {
  thread.standing is :answered(_) and report.trips.all(trip => {
    trip.letter.direction == thread.asked_in.direction
      or not trip.letter.answers.has(thread.id)
      or is_held_up(trip, visit)
  })
}

fn is_held_up(trip: Trip, visit: Day?) -> Bool {
  if trip.letter.direction == :homeward { return trip.letter.is_awaited() }
  trip.may_be_lost() or comes_after(trip, visit)
}

// Mail that lands on the day itself may not be handed out until after the visit.
fn comes_after(trip: Trip, visit: Day?) -> Bool {
  trip.status is :in_the_mail | :awaiting_word and visit is some(day) and trip.landing >= day
}

// The same from end to end, with the letters as they were logged at one end and the visit's list at
// the other.
pub proof fn no_question_is_forgotten(letters: [Letter], talks: [Talk], today: Day, visit: Day?) {
  spec report = Report(letters, talks, today)
  spec agenda = Agenda(report, visit)
  claim every letter in letters {
    every question in letter.questions {
      if is_still_wanted(letters, letter, question) {
        any thread in agenda.topics_from(letter) { is_about(thread, letter, question) }
      }
    }
  }

  claim every thread in agenda.to_ask {
    letters.has(thread.asked_in) and any question in thread.asked_in.questions {
      is_about(thread, thread.asked_in, question)
        and is_still_wanted(letters, thread.asked_in, question)
    }
  }

  claim every thread in agenda.to_answer {
    letters.has(thread.asked_in) and any question in thread.asked_in.questions {
      is_about(thread, thread.asked_in, question) and not question.is_settled
    }
  }

  prove every thread in agenda.to_ask { report.threads.has(thread) }
  prove every thread in agenda.to_answer { report.threads.has(thread) }
  prove every thread in report.threads {
    letters.has(thread.asked_in) and any question in thread.asked_in.questions {
      is_true_account(letters, talks, thread.asked_in, question, thread)
    }
  }

  prove every letter in letters {
    every question in letter.questions {
      every thread in report.threads {
        if is_true_account(letters, talks, letter, question, thread) {
          is_listed_rightly(letters, agenda, letter, question, thread)
        }
      }
    }
  } by {
    if is_true_account(letters, talks, letter, question, thread) {
      lists_rightly(letters, talks, report, visit, letter, question, thread)
    }
  }

  prove every thread in report.threads {
    any question in thread.asked_in.questions {
      is_listed_rightly(letters, agenda, thread.asked_in, question, thread)
    }
  }
}

// Whether the list has this question's thread if it's still wanted, and leaves it out if it isn't.
// One that the family has answered may be listed, since the answer may be held up.
spec fn is_listed_rightly(
  letters: [Letter],
  agenda: Agenda,
  letter: Letter,
  question: Question,
  thread: Thread,
) -> Bool {
  spec is_wanted = is_still_wanted(letters, letter, question)
  is_about(thread, letter, question)
    and identical(thread.asked_in, letter)
    and (not is_wanted or agenda.topics_from(letter).has(thread))
    and (is_wanted or not agenda.to_ask.has(thread))
    and not (question.is_settled and agenda.to_answer.has(thread))
}

proof fn lists_rightly(
  letters: [Letter],
  talks: [Talk],
  report: Report,
  visit: Day?,
  letter: Letter,
  question: Question,
  thread: Thread,
) {
  require is_permutation(report.trips.map(trip => trip.letter), letters)
  require report.threads.has(thread) and is_true_account(letters, talks, letter, question, thread)
  claim is_listed_rightly(letters, Agenda(report, visit), letter, question, thread)
}

// Nobody has marked it settled, and the family hasn't written or read an answer to it.
spec fn is_still_wanted(letters: [Letter], letter: Letter, question: Question) -> Bool {
  not question.is_settled
    and every reply in letters { not (is_answer(reply, letter, question) and is_read(reply)) }
}

spec fn is_about(thread: Thread, letter: Letter, question: Question) -> Bool {
  thread.id.letter == letter.id
    and thread.id.number == question.number
    and thread.text == question.text
}
