// All that the page works out from the letters, for one day. The views read it and add nothing, so
// the brief's three rules are claimed here, of the very lists that they show.
import ./calendar { Day }
import ./crossing { Crossing, find_crossings }
import ./delay { Delays, learn }
import ./letter { Letter }
import ./thread { Thread, is_fair_to_blame, trace_question }
import ./trip { Trip, follow, is_acknowledged }

// The lists are in the order in which the letters were written.
pub data Report {
  delays: Delays,
  trips: List<Trip>,
  missing: List<Trip>,
  crossings: List<Crossing>,
  threads: List<Thread>,
}

pub fn in_written_order(letters: [Letter]) -> List<Letter> {
  claim is_permutation(result, letters)

  letters.sorted_by(letter => letter.written)
}

// Given the letters in their written order, a question names the first reply that bears on it.
pub fn Report.new(letters: [Letter], today: Day) -> Report {
  claim every thread in result.threads {
    if thread.standing is :overlooked(reply) { is_fair_to_blame(letters, thread.asked_in, reply) }
  }

  claim every trip in result.missing { not is_acknowledged(letters, trip.letter) }
  claim every trip in result.trips {
    if trip.status is :missing(_) { result.missing.has(trip) }
  }

  claim result.delays == learn(letters)

  delays = learn(letters)
  trips = letters.map(letter => follow(letters, letter, delays, today))
  missing = trips.filter(trip => trip.status is :missing(_))
  crossings = find_crossings(trips)
  var threads = List<Thread>()
  for trip in trips {
    for question in trip.letter.questions {
      threads.push(trace_question(letters, crossings, trip, question))
    }
  }

  Report { delays, trips, missing, crossings, threads }
}

pub fn Report.trip(self, id: Int) -> read Trip? { @trips.first_where(trip => trip.letter.id == id) }

pub fn Report.crossings_of(self, id: Int) -> List<Crossing> {
  @crossings.filter(crossing => crossing.involves(id))
}

pub fn Report.open_questions_in(self, id: Int) -> Int {
  @threads.count(thread => thread.id.letter == id and thread.is_open())
}
