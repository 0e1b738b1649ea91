// Two letters cross when each is written before the other arrives.
import ./letter { Letter, is_read, is_acknowledgment_of }
import ./trip { Trip }

// `is_certain` is false if the crossing rests on a guessed arrival date.
pub data Crossing { outward: Trip, homeward: Trip, is_certain: Bool }

pub fn Crossing.involves(self, id: Int) -> Bool {
  @outward.letter.id == id or @homeward.letter.id == id
}

// The letter that crossed the one with this id.
pub fn Crossing.other_than(self, id: Int) -> read Letter {
  if @outward.letter.id == id { @homeward.letter } else { @outward.letter }
}

// A letter that may be lost, or that the family hasn't read, crosses nothing. Nor does a letter
// cross one that it speaks of, whatever the guessed dates say.
pub spec fn have_crossed(outward: Trip, homeward: Trip) -> Bool {
  outward.letter.direction == :outward
    and homeward.letter.direction == :homeward
    and outward.status is not :missing(_) | :given_up | :came_back(_)
    and is_read(homeward.letter)
    and outward.letter.written < homeward.landing
    and homeward.letter.written < outward.landing
    and not (is_acknowledgment_of(outward.letter, homeward.letter)
      or is_acknowledgment_of(homeward.letter, outward.letter))
}

pub fn find_crossings(trips: [Trip]) -> List<Crossing> {
  claim every crossing in result {
    trips.has(crossing.outward)
      and trips.has(crossing.homeward)
      and have_crossed(crossing.outward, crossing.homeward)
  }

  claim every outward in trips {
    every homeward in trips {
      if have_crossed(outward, homeward) {
        any crossing in result {
          crossing.outward == outward and crossing.homeward == homeward
        }
      }
    }
  }

  claim every crossing in result { crossing.outward.letter.came_back is none }

  var crossings = List<Crossing>()
  for outward in trips {
    if outward.letter.direction != :outward or outward.may_be_lost() { continue }
    for homeward in trips {
      if homeward.letter.direction != :homeward or homeward.letter.is_awaited() { continue }
      if not (sets_out_first(outward, homeward) and sets_out_first(homeward, outward)) { continue }
      is_certain = surely_first(outward, homeward) and surely_first(homeward, outward)
      crossings.push(Crossing { outward, homeward, is_certain })
    }
  }

  crossings
}

// Whether `trip`'s letter was written before `other` landed.
fn sets_out_first(trip: Trip, other: Trip) -> Bool {
  trip.letter.written < other.landing and not trip.letter.acknowledges(other.letter)
}

fn surely_first(trip: Trip, other: Trip) -> Bool {
  other.status is :arrived(_)
    or trip.letter.written <= other.letter.written
    or other.is_said_to_come_after(trip.letter.written)
}
