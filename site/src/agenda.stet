// What to raise at the next visit.
import ./calendar { Day }
import ./report { Report }
import ./thread { Thread }
import ./trip { Trip }

pub data Agenda {
  to_ask: List<Thread>,
  to_answer: List<Thread>,
  to_check: List<Trip>,
  // Letters from home that won't be there in time, so their news will be new.
  to_tell: List<Trip>,
}

pub fn Agenda.size(self) -> Int {
  @to_ask.size + @to_answer.size + @to_check.size + @to_tell.size
}

pub fn next_visit(visits: [Day], today: Day) -> Day? { visits.filter(day => day >= today).min() }

pub fn Agenda.new(report: Report, visit: Day?) -> Agenda {
  // No open question is forgotten, and none that has been settled comes up again.
  claim every thread in report.threads {
    if thread.is_open() { result.to_ask.has(thread) or result.to_answer.has(thread) }
  }

  claim every thread in result.to_ask { thread.is_open() }
  claim every thread in result.to_answer { thread.standing is not :settled }
  claim result.to_check == report.missing

  to_ask = report.threads.filter(it => it.asked_in.direction == :outward and it.is_open())
  to_answer = report.threads.filter(it => {
    it.asked_in.direction == :homeward and (it.is_open() or is_answer_held_up(report, it, visit))
  })

  Agenda {
    to_ask: to_ask.sorted_by(urgency),
    to_answer: to_answer.sorted_by(urgency),
    to_check: report.missing,
    to_tell: report.trips.filter(it => it.letter.direction == :outward and comes_after(it, visit)),
  }
}

// What the mail has failed to carry comes before what it may yet bring.
fn urgency(thread: Thread) -> Int {
  match thread.standing {
    :overlooked(_) => 0
    :undelivered => 1
    else => 2
  }
}

// Whether the family has answered, but only in letters that won't have been read by the visit.
fn is_answer_held_up(report: Report, thread: Thread, visit: Day?) -> Bool {
  thread.standing is :answered(_) and report.trips.all(trip => {
    not trip.letter.answers.has(thread.id) or trip.may_be_lost() or comes_after(trip, visit)
  })
}

// Mail that lands on the day itself may not be handed out until after the visit.
fn comes_after(trip: Trip, visit: Day?) -> Bool {
  trip.status is :in_the_mail and visit is some(day) and trip.landing >= day
}
