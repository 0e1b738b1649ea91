// Two letters cross when each is written before the other arrives.
import ./letter { Letter }
import ./trip { Trip }

// `is_certain` is false if the crossing rests on a guessed arrival date.
pub data Crossing { outward: Trip, homeward: Trip, is_certain: Bool }

pub fn Crossing.involves(self, id: Int) -> Bool {
  @outward.letter.id == id or @homeward.letter.id == id
}

// The letter that crossed the one with this id.
pub fn Crossing.other_than(self, id: Int) -> read Letter {
  if @outward.letter.id == id { @homeward.letter } else { @outward.letter }
}

// A letter that may be lost, or that the family hasn't read, crosses nothing.
pub fn find_crossings(trips: [Trip]) -> List<Crossing> {
  var crossings = List<Crossing>()
  for outward in trips {
    if outward.letter.direction != :outward or outward.may_be_lost() { continue }
    for homeward in trips {
      if homeward.letter.direction != :homeward or homeward.letter.is_awaited() { continue }
      if not (sets_out_first(outward, homeward) and sets_out_first(homeward, outward)) { continue }
      is_certain = surely_first(outward, homeward) and surely_first(homeward, outward)
      crossings.push(Crossing { outward, homeward, is_certain })
    }
  }

  crossings
}

// Whether `trip`'s letter was written before `other` landed.
fn sets_out_first(trip: Trip, other: Trip) -> Bool {
  trip.letter.written < other.landing and not trip.letter.acknowledges(other.letter)
}

fn surely_first(trip: Trip, other: Trip) -> Bool {
  other.status is :arrived(_) or trip.letter.written <= other.letter.written
}
