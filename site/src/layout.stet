// Where things go in the drawing, in pixels. Time runs from left to right, with the prison's
// timeline above and home's below.
import ./calendar { Day, to_date }
import ./crossing { Crossing }
import ./letter { Direction }
import ./talk { Talk }
import ./trip { Trip }

pub const day_width = 11
pub const height = 340
pub const prison_y = 72
pub const home_y = 252

const least_days_ahead = 28
const most_days_ahead = 90
const least_days_back = 80

pub data Point { x: F64, y: F64 }
pub data Line { from: Point, to: Point }

// The first and last days that are drawn.
pub data Span { first: Int, last: Int }

// It reaches to the visits and occasions in `upcoming`, unless they're far off.
pub fn Span.new(trips: [Trip], talks: [Talk], upcoming: [Int], today: Day) -> Span {
  var span = Span { first: today - least_days_back, last: today + least_days_ahead }
  for trip in trips {
    // The first letter needs room for the timelines' names on its left.
    span.first = min(span.first, trip.letter.written - 8)
    span.last = max(span.last, trip.landing + 4)
  }

  for talk in talks { span.first = min(span.first, talk.day - 12) }
  for day in upcoming {
    if day <= today + most_days_ahead { span.last = max(span.last, day + 4) }
  }

  span
}

pub fn Span.x(self, day: Int) -> Int { (day - @first) * day_width }

pub fn Span.width(self) -> Int { @x(@last) }

pub fn Span.mondays(self) -> List<Int> {
  var days = List<Int>()
  for day in to_date(@first + 7).monday().day_number()..@last by 7 { days.push(day) }
  days
}

// The line of a letter that leaves on one day and lands on another.
pub fn Span.line(self, direction: Direction, leaves: Int, lands: Int) -> Line {
  (from_y, to_y) = if direction == :outward { (home_y, prison_y) } else { (prison_y, home_y) }
  Line {
    from: Point { x: F64(@x(leaves)), y: F64(from_y) },
    to: Point { x: F64(@x(lands)), y: F64(to_y) },
  }
}

// One that came back turns halfway along this line, so that it's home again on that day.
pub fn Span.line_of(self, trip: Trip) -> Line {
  end = if trip.status is :came_back(back) { Int(back.day) } else { trip.landing }
  @line(trip.letter.direction, trip.letter.written, end)
}

// A record runs straight across between the timelines. Those of one day each get a part of the way.
pub fn Span.line_of_talk(self, talks: [Talk], talk: Talk) -> Line {
  across = @line(:homeward, talk.day, talk.day)
  before = F64(talks.count(other => other.day == talk.day and other.id < talk.id))
  parts = before + 1.0 + F64(talks.count(other => other.day == talk.day and other.id > talk.id))
  Line { from: across.at(before / parts), to: across.at((before + 1.0) / parts) }
}

pub fn Line.at(self, share: F64) -> Point {
  Point { x: @from.x + (@to.x - @from.x) * share, y: @from.y + (@to.y - @from.y) * share }
}

// How far along its line a letter has got. One that may be lost is left short of the far side.
pub fn share_traveled(trip: Trip, today: Day) -> F64 {
  written = trip.letter.written
  match trip.status {
    :arrived(_) | :had_by(_) | :awaiting_word => 1.0
    :in_the_mail => (F64(today - written) / F64(max(1, trip.landing - written))).clamp(0.0, 0.9)
    :missing(_) | :given_up => 0.62
    :came_back(_) => 0.5
  }
}

// Each of the two letters left before the other landed, so both gaps are more than zero.
pub fn Span.meeting_point(self, crossing: Crossing) -> Point {
  gap_at_home = crossing.homeward.landing - crossing.outward.letter.written
  gap_at_prison = crossing.outward.landing - crossing.homeward.letter.written
  @line_of(crossing.outward).at(F64(gap_at_home) / F64(gap_at_home + gap_at_prison))
}

// A point beside a timeline, on the side away from the lines.
pub fn outside(point: Point, distance: F64) -> Point {
  Point { ..point, y: point.y + (if point.y == F64(prison_y) { -distance } else { distance }) }
}

// An arc along the reader's timeline, from where a letter landed to the reply that mentions it.
pub fn Span.mention_arc(self, mentioned: Trip, reply: Trip) -> Text {
  (from, to) = (@line_of(mentioned).to, @line_of(reply).from)
  bend = outside(Line { from, to }.at(0.5), 34.0)
  "M{from.x} {from.y} Q{bend.x} {bend.y} {to.x} {to.y}"
}
