import ./delay { Delay }
import ./helpers { call, ours, question, returned, theirs }

const delays = Delays {
  outward: Delay { usual: 10, slow: 15, basis: :learned, timings: [] },
  homeward: Delay { usual: 4, slow: 6, basis: :learned, timings: [] },
}

fn first(letters: [Letter], today: Day) -> Trip { follow(letters, [], letters[0], delays, today) }

test "with no word, our letter is missing only once a reply has had time to come back" {
  letters = [ours(1, 100)]
  expect first(letters, 109).status == :in_the_mail
  expect first(letters, 110).status == :awaiting_word
  expect first(letters, 128).status == :awaiting_word
  expect first(letters, 129).status == :missing(:no_word)
}

test "a reply that says nothing of our letter casts doubt only if it was written after ours was due" {
  expect first([ours(1, 100), theirs(2, 115, arrival: :dated(119))], 120).status == :awaiting_word
  expect first([ours(1, 100), theirs(2, 116, arrival: :dated(119))], 120).status
    == :missing(:passed_over(116))
}

test "a reply that hasn't been read passes over nothing" {
  expect first([ours(1, 100), theirs(2, 116)], 120).status == :awaiting_word
}

test "their letter is overdue by the homeward delay" {
  expect first([theirs(1, 100)], 106).status == :in_the_mail
  expect first([theirs(1, 100)], 107).status == :missing(:overdue)
}

test "a mention or an answer acknowledges a letter, even one that was given up on" {
  lost = ours(1, 100, arrival: :given_up, asks: ["Boots?"])
  expect first([lost], 500).status == :given_up
  expect first([lost, theirs(2, 130, mentions: [1])], 500).status == :had_by(130)
  expect first([lost, theirs(2, 130, answers: [question(1, 1)])], 500).status == :had_by(130)
}

test "a mention that's dated too early to be true still acknowledges a letter" {
  expect first([ours(1, 100), theirs(2, 90, mentions: [1])], 500).status == :had_by(100)
}

test "mentioning our own letter doesn't acknowledge it" {
  expect first([ours(1, 100), ours(2, 130, mentions: [1])], 500).status == :missing(:no_word)
}

test "a letter is guessed to land after the usual delay, unless it's known to have been sooner" {
  expect first([ours(1, 100)], 101).landing == 110
  expect first([ours(1, 100, arrival: :dated(120))], 130).landing == 120
  expect first([ours(1, 100, arrival: :confirmed(125))], 130).landing == 110
  expect first([ours(1, 100, arrival: :confirmed(125)), theirs(2, 106, mentions: [1])], 130).landing
    == 106
  expect first([theirs(1, 100)], 106).landing == 106
}

test "a letter that came back is missing at once, even if it had been given up on" {
  for trip in [
    first([returned(ours(1, 100), 100)], 100),
    first([returned(ours(1, 100, arrival: :given_up), 100)], 500),
  ] {
    expect trip.status == :came_back(Return { day: 100 }) and trip.is_on_missing_list()
  }
}

test "a letter that came back is listed for its return, whatever else puts it in doubt" {
  letters = [
    returned(ours(1, 100), 104, reason: "No stickers"),
    theirs(2, 130, arrival: :dated(134)),
  ]
  trip = follow(letters, [call(140, had_not: [1])], letters[0], delays, 500)
  expect trip.status == :came_back(Return { day: 104, reason: "No stickers" })
  expect trip.is_on_missing_list()
}

test "a letter that came back is neither missing nor there if it has been acknowledged" {
  for trip in [
    first([returned(ours(1, 100, arrival: :dated(103)), 106)], 110),
    first([returned(ours(1, 100, arrival: :confirmed(108)), 106)], 110),
    first([returned(ours(1, 100), 106), theirs(2, 107, mentions: [1])], 110),
  ] {
    expect trip.status == :came_back(Return { day: 106 })
    expect trip.is_looked_for() and not trip.is_on_missing_list()
  }
}
