// When to mail a card, so that it's there on the day.
import time { Date }
import ./calendar { Day, is_sunday, to_date }
import ./letter { CardFor }
import ./report { Report }
import ./trip { Trip }

// A card that's a little early is better than one that's a little late.
pub const days_to_spare = 2

pub type Month = Int where 1 <= it <= 12
pub type DayOfMonth = Int where 1 <= it <= 31

// A birthday, or any other day that comes round each year.
pub data Occasion { key id: Int, name: Text, month: Month, day: DayOfMonth }

pub type Advice =
  | mail_by(Int)
  | hurry  // The safe day has passed, but a letter of the usual speed would still be in time.
  | too_late(lands: Int)
  | mailed(Trip)

pub data Plan { occasion: Occasion, day: Int, advice: Advice }

pub fn Plan.card(self) -> CardFor { CardFor { occasion: @occasion.id, day: @day } }

// A day that the month lacks, such as February 29, is kept on its last.
spec fn falls_on(occasion: Occasion, date: Date) -> Bool {
  date.month == occasion.month
    and date.day == min(occasion.day, time.month_length(date.year, date.month))
}

// Whether `day` is the first on which the occasion falls, counting from today.
spec fn is_next(occasion: Occasion, today: Int, day: Int) -> Bool {
  opaque

  day >= today and falls_on(occasion, time.date_of_epoch_day(day)) and every date: Date {
    if falls_on(occasion, date) and time.epoch_day(date) >= today { day <= time.epoch_day(date) }
  }
}

// Whether no day of the occasion's is nearer to `written` than this one, or as near and later.
spec fn is_nearest(occasion: Occasion, written: Int, day: Int) -> Bool {
  opaque

  falls_on(occasion, time.date_of_epoch_day(day)) and every date: Date {
    spec other = time.epoch_day(date)
    spec (gap, other_gap) =
      (max(day - written, written - day), max(other - written, written - other))
    if falls_on(occasion, date) { gap < other_gap or (gap == other_gap and day >= other) }
  }
}

spec fn is_card_on_its_way(trip: Trip, occasion: Occasion, day: Int) -> Bool {
  trip.letter.card_for?.occasion == occasion.id
    and is_nearest(occasion, trip.letter.written, day)
    and trip.status is not :missing(_) | :given_up | :came_back(_)
}

spec fn is_good_advice(
  report: Report,
  occasion: Occasion,
  due: Int,
  today: Int,
  advice: Advice,
) -> Bool {
  spec delay = report.delays.outward
  spec is_unsent = every trip in report.trips { not is_card_on_its_way(trip, occasion, due) }

  // A safe day isn't past, has a collection, and leaves a slow card two days to spare.
  spec has_no_safe_day = every day in today..=due - 2 - delay.slow { is_sunday(day) }
  spec usual_arrival = today + delay.usual + (if is_sunday(today) { 1 } else { 0 })
  match advice {
    :mailed(trip) => report.trips.has(trip) and is_card_on_its_way(trip, occasion, due)
    :mail_by(day) => is_unsent
      and day >= today
      and not is_sunday(day)
      and due - 3 <= day + delay.slow <= due - 2
      and every later in day + 1..=due - 2 - delay.slow { is_sunday(later) }
    :hurry => is_unsent and has_no_safe_day and usual_arrival <= due
    :too_late(lands) => is_unsent and has_no_safe_day and lands == usual_arrival and lands > due
  }
}

pub fn plan_cards(occasions: [Occasion], report: Report, today: Day) -> List<Plan> {
  // Each occasion has one plan, and the soonest comes first.
  claim is_permutation(result.map(plan => plan.occasion), occasions)
  claim every i in 1..result.size { result[i - 1].day <= result[i].day }
  claim every plan in result { is_next(plan.occasion, today, plan.day) }
  claim every plan in result {
    is_good_advice(report, plan.occasion, plan.day, today, plan.advice)
  }

  // A card never counts for a day when another of that occasion's days is nearer.
  claim every plan in result {
    if plan.advice is :mailed(trip) { is_nearest(plan.occasion, trip.letter.written, plan.day) }
  }

  // Nor does one count while it has a return.
  claim every plan in result {
    if plan.advice is :mailed(trip) { trip.letter.came_back is none }
  }

  plans = occasions.map(occasion => {
    day = occasion.next_day(today)
    Plan { occasion, day, advice: advise(report, occasion, day, today) }
  })

  plans.sorted_by(plan => plan.day)
}

fn Occasion.next_day(self, today: Day) -> Int {
  claim is_next(self, today, result)

  year = to_date(today).year
  if @day_in(year) >= today { @day_in(year) } else { @day_in(year + 1) }
}

fn Occasion.nearest_day(self, written: Day) -> Int {
  claim every day: Int { is_nearest(self, written, day) == (day == result) }

  year = to_date(written).year
  (behind, ahead) = if @day_in(year) >= written {
    (@day_in(year - 1), @day_in(year))
  } else {
    (@day_in(year), @day_in(year + 1))
  }

  if ahead - written <= written - behind { ahead } else { behind }
}

// February 29 is kept on the 28th in a year that lacks it.
fn Occasion.day_in(self, year: Int) -> Int {
  first = Date.of(year, @month, 1) else panic("every month has a first day")
  first.with_day(@day).day_number()
}

fn advise(report: Report, occasion: Occasion, due: Int, today: Day) -> Advice {
  claim is_good_advice(report, occasion, due, today, result)

  sent: read Trip? = report.trips.last_where(trip => {
    trip.letter.card_for?.occasion == occasion.id
      and occasion.nearest_day(trip.letter.written) == due
      and not trip.may_be_lost()
  })

  if sent is some(trip) { return :mailed(trip) }

  delay = report.delays.outward
  latest = due - days_to_spare - delay.slow
  deadline = if is_sunday(latest) { latest - 1 } else { latest }
  if deadline >= today { return :mail_by(deadline) }

  lands = (if is_sunday(today) { today + 1 } else { today }) + delay.usual
  if lands <= due { :hurry } else { :too_late(lands) }
}
