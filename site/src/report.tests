import ./helpers { ours, question, reply, theirs }
import ./letter { Arrival, Question }

// Says what became of the first question, and names the reply concerned. Unless a test gives
// arrival dates, the outward delay is the first guess of 7 days, and 14 for a slow letter.
fn outcome(letters: [Letter], today: Day = 120) -> Text {
  thread = Report(letters, [], today).threads[0]
  match thread.standing {
    :answered(letter) => "answered by {letter.id}"
    :overlooked(letter) => "overlooked by {letter.id}"
    :crossed(crossing) => {
      how = if crossing.is_certain { "crossed" } else { "probably crossed" }
      "{how} by {crossing.other_than(thread.asked_in.id).id}"
    }
    :settled => "settled"
    :undelivered => "undelivered"
    :waiting => "waiting"
  }
}

fn asking(arrival: Arrival = :unknown) -> Letter {
  ours(1, 100, arrival: arrival, asks: ["Boots?"])
}

test "a reply overlooks a question only from the day after that arrived" {
  expect outcome([asking(arrival: :dated(110)), reply(2, 109)]) == "crossed by 2"
  expect outcome([asking(arrival: :dated(110)), reply(2, 110)]) == "waiting"
  expect outcome([asking(arrival: :dated(110)), reply(2, 111)]) == "overlooked by 2"
}

test "a reply that mentions the letter had the question in hand, however soon" {
  expect outcome([asking(), reply(2, 103, mentions: [1])]) == "overlooked by 2"
}

test "a likely arrival is never enough to blame a reply" {
  expect outcome([asking(), reply(2, 106)]) == "probably crossed by 2"
  expect outcome([asking(), reply(2, 113)]) == "waiting"
  expect outcome([asking(), reply(2, 115)]) == "undelivered"
}

test "word at a visit doesn't blame the replies from before it" {
  expect outcome([asking(arrival: :confirmed(116)), reply(2, 115)]) == "waiting"
  expect outcome([asking(arrival: :confirmed(114)), reply(2, 115)]) == "overlooked by 2"
}

test "replies count by when they were written, and not by when they came or were logged" {
  straggler = theirs(3, 104, arrival: :dated(119))
  expect outcome([asking(), reply(4, 114), reply(2, 108, mentions: [1]), straggler])
    == "overlooked by 2"
}

test "an arrival date outweighs a mention that's too early to be true" {
  expect outcome([asking(arrival: :dated(110)), reply(2, 105, mentions: [1])]) == "waiting"
}

test "a mention from before the letter was written blames nobody" {
  misdated = reply(3, 90, mentions: [1])
  expect outcome([asking(), misdated, reply(2, 101)]) == "waiting"
  expect outcome([asking(), misdated, reply(2, 101), reply(4, 108, mentions: [1])])
    == "overlooked by 4"
}

test "a letter that set out before ours, and came after, crossed it" {
  expect outcome([asking(), reply(2, 97)], today: 102) == "crossed by 2"
  expect outcome([asking(), reply(2, 96)], today: 102) == "waiting"
}

test "a letter that hasn't come neither crosses nor overlooks" {
  expect outcome([asking(arrival: :dated(110)), theirs(2, 105), theirs(3, 115)]) == "waiting"
}

test "a later answer, or a talk, closes an overlooked question" {
  answer = theirs(3, 115, arrival: :dated(119), answers: [question(1, 1)])
  expect outcome([asking(), reply(2, 108, mentions: [1]), answer]) == "answered by 3"
  settled = Letter { ..asking(), questions: [Question { number: 1, text: "?", is_settled: true }] }
  expect outcome([settled, reply(2, 108, mentions: [1])]) == "settled"
}

test "their questions can be crossed or overlooked by our letters" {
  asked = theirs(1, 100, arrival: :dated(105), asks: ["How's Mom?"])
  expect outcome([asked, ours(2, 104)], today: 106) == "crossed by 2"
  expect outcome([asked, ours(2, 106)], today: 106) == "overlooked by 2"
}

test "every letter and question is listed in written order, however they were logged" {
  letters = [ours(1, 60, asks: ["c"]), theirs(2, 50, asks: ["a", "b"]), ours(3, 60), ours(4, 119)]
  report = Report(letters, [], 120)
  expect report.trips.map(trip => trip.letter.id) == [2, 1, 3, 4]
  expect report.missing.map(trip => trip.letter.id) == [2, 1, 3]
  expect report.threads.map(thread => thread.text) == ["a", "b", "c"]
}

type Days = Int where 0 <= it <= 30
data Mailing { is_outward: Bool, written: Days, takes: Days, is_dated: Bool, is_mentioned: Bool }

// The test knows when each letter really arrived, and the log is only told part of that.
test "in a made-up exchange, nobody is blamed for a question that they hadn't had" (
  mailings: List<Mailing>,
) {
  letters = List.filled_by(mailings.size, id => {
    mailing = mailings[id]
    var mentions = List<Int>()
    for other_id, other in mailings {
      if other.is_mentioned and other.written + other.takes <= mailing.written {
        mentions.push(other_id)
      }
    }

    arrival: Arrival = if mailing.is_dated {
      :dated(mailing.written + mailing.takes)
    } else {
      :unknown
    }

    letter = ours(id, mailing.written, arrival: arrival, mentions: mentions, asks: ["Well?"])
    Letter { ..letter, direction: if mailing.is_outward { :outward } else { :homeward } }
  })

  for thread in Report(letters, [], 70).threads {
    truth = mailings[thread.asked_in.id]
    if thread.standing is :overlooked(blamed) {
      expect blamed.written >= truth.written + truth.takes
    }
  }
}
