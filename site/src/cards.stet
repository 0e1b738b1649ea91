// When to mail a card, so that it's there on the day.
import time { Date }
import ./calendar { Day, is_sunday, to_date }
import ./letter { CardFor }
import ./report { Report }
import ./trip { Trip }

// A card that's a little early is better than one that's a little late.
pub const days_to_spare = 2

pub type Month = Int where 1 <= it <= 12
pub type DayOfMonth = Int where 1 <= it <= 31

// A birthday, or any other day that comes round each year.
pub data Occasion { key id: Int, name: Text, month: Month, day: DayOfMonth }

pub type Advice =
  | mail_by(Int)
  | hurry  // The safe day has passed, but a letter of the usual speed would still be in time.
  | too_late(lands: Int)
  | mailed(Trip)

pub data Plan { occasion: Occasion, day: Int, advice: Advice }

pub fn Plan.card(self) -> CardFor { CardFor { occasion: @occasion.id, day: @day } }

// The soonest comes first.
pub fn plan_cards(occasions: [Occasion], report: Report, today: Day) -> List<Plan> {
  plans = occasions.map(occasion => {
    day = occasion.next_day(today)
    Plan { occasion, day, advice: advise(report, CardFor { occasion: occasion.id, day }, today) }
  })

  plans.sorted_by(plan => plan.day)
}

fn Occasion.next_day(self, today: Day) -> Int {
  year = to_date(today).year
  if @day_in(year) >= today { @day_in(year) } else { @day_in(year + 1) }
}

// February 29 is kept on the 28th in a year that lacks it.
fn Occasion.day_in(self, year: Int) -> Int {
  first = Date.of(year, @month, 1) else panic("every month has a first day")
  first.with_day(@day).day_number()
}

fn advise(report: Report, card: CardFor, today: Day) -> Advice {
  // The day that's given isn't past, has a collection, and gets even a slow card there in time. Nor
  // is it more than a day earlier than it has to be.
  claim if result is :mail_by(day) {
    spec arrives = day + report.delays.outward.slow
    day >= today and not is_sunday(day) and card.day - 3 <= arrives <= card.day - 2
  }

  // While there's a safe day left, the family is told of it.
  claim if result is :hurry | :too_late(_) {
    every day in today..=card.day - 2 - report.delays.outward.slow { is_sunday(day) }
  }

  sent: read Trip? =
    report.trips.last_where(trip => trip.letter.card_for == card and not trip.may_be_lost())
  if sent is some(trip) { return :mailed(trip) }

  delay = report.delays.outward
  latest = card.day - days_to_spare - delay.slow
  deadline = if is_sunday(latest) { latest - 1 } else { latest }
  if deadline >= today { return :mail_by(deadline) }

  lands = (if is_sunday(today) { today + 1 } else { today }) + delay.usual
  if lands <= card.day { :hurry } else { :too_late(lands) }
}
