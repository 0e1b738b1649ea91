// All that the page works out from the letters, for one day. The views read it and add nothing, so
// the brief's three rules are claimed here, of the very lists that they show.
import ./calendar { Day }
import ./crossing { Crossing, find_crossings }
import ./delay { Delays, learn }
import ./letter { Letter, Question }
import ./receipt { is_acknowledged }
import ./talk { Talk }
import ./thread {
  Thread, is_fair_to_blame, is_true_account, spares_early_replies, spares_returned_letter,
  trace_question,
}
import ./trip { Trip, follow, may_be_missing }

// The lists are in the order in which the letters were written.
pub data Report {
  delays: Delays,
  trips: List<Trip>,
  missing: List<Trip>,
  crossings: List<Crossing>,
  threads: List<Thread>,
}

// The letters come with what the records say had come or was settled (see `Log.report`).
pub fn Report.new(letters: [Letter], talks: [Talk], today: Day) -> Report {
  claim every thread in result.threads {
    if thread.standing is :overlooked(reply) { is_fair_to_blame(letters, thread.asked_in, reply) }
  }

  claim every thread in result.threads { spares_early_replies(talks, thread) }
  claim every thread in result.threads { spares_returned_letter(thread) }
  claim every trip in result.missing { not is_acknowledged(letters, trip.letter) }
  claim result.delays == learn(letters)

  // Each letter is there once, in its place, and is in the missing list just if the rule says so.
  claim is_permutation(result.trips.map(trip => trip.letter), letters)
  claim every i in 1..result.trips.size {
    result.trips[i - 1].letter.written <= result.trips[i].letter.written
  }

  claim result.missing == result.trips.filter(trip => trip.is_on_missing_list())
  claim every letter in letters {
    may_be_missing(letters, talks, letter, result.delays, today)
      == any trip in result.missing { identical(trip.letter, letter) }
  }

  // Each question has a thread that tells the truth of it, and there are no others.
  claim every letter in letters {
    every question in letter.questions {
      any thread in result.threads { is_true_account(letters, talks, letter, question, thread) }
    }
  }

  claim every thread in result.threads {
    letters.has(thread.asked_in) and any question in thread.asked_in.questions {
      is_true_account(letters, talks, thread.asked_in, question, thread)
    }
  }

  claim result.threads.size == letters.sum(letter => letter.questions.size)
  claim result.crossings == find_crossings(result.trips)

  // In this order, a question names the first reply that bears on it.
  in_order = letters.sorted_by(letter => letter.written)
  delays = learn(letters)
  trips = in_order.map(letter => follow(letters, talks, letter, delays, today))
  missing = trips.filter(trip => trip.is_on_missing_list())
  crossings = find_crossings(trips)
  threads = trace_questions(in_order, talks, crossings, trips)
  proof order_is_ignored(in_order, letters, talks)
  prove identical(trips.map(trip => trip.letter), in_order)
  prove every letter in letters {
    any trip in trips { identical(trip.letter, letter) }
  }

  prove every trip in trips {
    trip.is_on_missing_list() == may_be_missing(letters, talks, trip.letter, delays, today)
  }

  // This step only makes the proof quicker.
  prove every letter in letters {
    every question in letter.questions {
      any thread in threads { is_true_account(in_order, talks, letter, question, thread) }
    }
  }

  Report { delays, trips, missing, crossings, threads }
}

fn trace_questions(
  letters: [Letter],
  talks: [Talk],
  crossings: [Crossing],
  trips: [Trip],
) -> List<Thread> {
  claim every thread in result {
    if thread.standing is :overlooked(reply) { is_fair_to_blame(letters, thread.asked_in, reply) }
  }

  claim every thread in result { spares_early_replies(talks, thread) }
  claim every thread in result { spares_returned_letter(thread) }
  claim every trip in trips {
    every question in trip.letter.questions {
      any thread in result {
        is_true_account(letters, talks, trip.letter, question, thread)
      }
    }
  }

  claim every thread in result {
    any trip in trips { identical(trip.letter, thread.asked_in) }
  }

  claim every thread in result {
    any question in thread.asked_in.questions {
      is_true_account(letters, talks, thread.asked_in, question, thread)
    }
  }

  claim result.size == trips.sum(trip => trip.letter.questions.size)

  trips.flat_map(trip => {
    trip.letter.questions.map(question => trace_question(letters, talks, crossings, trip, question))
  })
}

proof fn order_is_ignored(sorted: [Letter], letters: [Letter], talks: [Talk]) {
  require is_permutation(sorted, letters)
  claim every letter: Letter {
    every question: Question {
      every thread: Thread {
        is_true_account(sorted, talks, letter, question, thread)
          == is_true_account(letters, talks, letter, question, thread)
      }
    }
  }
}

pub fn Report.trip(self, id: Int) -> read Trip? { @trips.first_where(trip => trip.letter.id == id) }

pub fn Report.crossings_of(self, id: Int) -> List<Crossing> {
  @crossings.filter(crossing => crossing.involves(id))
}

pub fn Report.open_questions_in(self, id: Int) -> Int {
  @threads.count(thread => thread.id.letter == id and thread.is_open())
}
