import ./helpers { day_of, ours, theirs }
import ./letter { Letter }

// Outward letters take 10 days as a rule and 12 at most, and homeward ones are far quicker.
fn history() -> List<Letter> {
  outward = [9, 10, 12].map(days => ours(days, 0, arrival: :dated(days)))
  outward + [1, 2, 3].map(days => theirs(days, 0, arrival: :dated(days)))
}

fn plan_on(today: Str, month: Month, day: DayOfMonth, letters: [Letter] = []) -> Plan {
  occasion = Occasion { id: 50, name: "Birthday", month, day }
  plan_cards([occasion], Report(history() + letters, [], day_of(today)), day_of(today))[0]
}

test "the advice changes as a birthday on March 25 draws near" {
  expect plan_on("2027-03-11", 3, 25).advice == :mail_by(day_of("2027-03-11"))
  expect plan_on("2027-03-12", 3, 25).advice == :hurry
  expect plan_on("2027-03-15", 3, 25).advice == :hurry
  expect plan_on("2027-03-16", 3, 25).advice == :too_late(day_of("2027-03-26"))
  expect plan_on("2027-03-25", 3, 25).day == day_of("2027-03-25")
  expect plan_on("2027-03-26", 3, 25).day == day_of("2028-03-25")
}

test "no mail is collected on a Sunday" {
  expect plan_on("2027-03-01", 3, 28).advice == :mail_by(day_of("2027-03-13"))
  expect plan_on("2027-03-14", 3, 24).advice == :too_late(day_of("2027-03-25"))
}

test "a card for January is mailed the year before" {
  expect plan_on("2027-12-01", 1, 5).advice == :mail_by(day_of("2027-12-22"))
}

test "February 29 comes round every year" {
  expect plan_on("2027-01-01", 2, 29).day == day_of("2027-02-28")
  expect plan_on("2027-03-01", 2, 29).day == day_of("2028-02-29")
}

test "a card counts for its own year, and only while it isn't lost" {
  card = Letter { ..ours(60, day_of("2027-03-01")), card_for: plan_on("2027-03-01", 3, 25).card() }
  expect plan_on("2027-03-02", 3, 25, letters: [card]).advice is :mailed(_)
  expect plan_on("2027-03-02", 3, 25, letters: [Letter { ..card, arrival: :given_up }]).advice
    is :mail_by(_)
  arrived = Letter { ..card, arrival: :confirmed(day_of("2027-03-20")) }
  expect plan_on("2027-03-26", 3, 25, letters: [arrived]).advice is :mail_by(_)
}

type DaysAgo = Int where 0 <= it <= 400

test "a card counts for the nearest of its occasion's days, whichever it was logged for" (
  month: Month,
  day: DayOfMonth,
  today: DaysAgo,
  age: DaysAgo,
) {
  now = day_of("2028-06-01") - today
  written = now - age
  occasion = Occasion { id: 50, name: "Birthday", month, day }
  logged_for = plan_cards([occasion], Report([], [], written), written)[0].card()
  card = Letter { ..ours(60, written, arrival: :confirmed(now)), card_for: logged_for }

  // Look a day further each way, and ahead first, until the occasion turns up.
  var nearest = written
  for step in 1..=400 {
    date = to_date(nearest)
    if date.month == month and date == date.with_day(day) { break }
    nearest += if step % 2 == 1 { step } else { -step }
  }

  plan = plan_cards([occasion], Report([card], [], now), now)[0]
  expect (plan.advice is :mailed(_)) == (plan.day == nearest)
}

// There are 366 days from August 31, 2027 to the next, and March 1 is halfway.
test "a card that's as near to two days counts for the later" {
  for (written, is_counted) in [("2028-02-29", false), ("2028-03-01", true)] {
    card = Letter { ..ours(60, day_of(written)), card_for: plan_on(written, 8, 31).card() }
    expect (plan_on(written, 8, 31, letters: [card]).advice is :mailed(_)) == is_counted
  }
}

test "a card counts for no other occasion, even on the same day" {
  card_for = CardFor { occasion: 51, day: day_of("2027-03-25") }
  card = Letter { ..ours(60, day_of("2027-03-01")), card_for }
  expect plan_on("2027-03-02", 3, 25, letters: [card]).advice is :mail_by(_)
}
