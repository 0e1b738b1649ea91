import ./helpers { ours, question, theirs }

// Outward letters, a week apart, that took these numbers of days.
fn taking(days: [Int]) -> List<Letter> {
  List.filled_by(days.size, i => ours(i + 1, i * 7, arrival: :dated(i * 7 + days[i])))
}

fn figures(delay: Delay) -> (Int, Int, Basis) { (delay.usual, delay.slow, delay.basis) }

test "each direction has its own delay" {
  homeward = [theirs(7, 0, arrival: :dated(3)), theirs(8, 9, arrival: :dated(11))]
  delays = learn(taking([15, 9, 11]) + homeward + [theirs(9, 20, arrival: :dated(25))])
  expect figures(delays.outward) == (11, 15, :learned)
  expect figures(delays.homeward) == (3, 5, :learned)
}

test "a direction with no arrivals is guessed, and doesn't borrow from the other" {
  expect figures(learn(taking([30, 30, 30])).homeward) == (7, 14, :guess)
  expect figures(learn([]).outward) == (7, 14, :guess)
}

test "one quick letter doesn't make the mail look reliable" {
  expect figures(learn(taking([2])).outward) == (2, 14, :rough)
  expect figures(learn(taking([2, 20])).outward) == (20, 20, :rough)
}

test "the first reply to be written sets a limit, however long that took to come home" {
  late = theirs(2, 20, arrival: :dated(22), mentions: [1])
  early = theirs(3, 9, arrival: :dated(40), answers: [question(1, 1)])
  delay = learn([ours(1, 0, asks: ["Boots?"]), late, early]).outward
  expect delay.timings == [Timing { written: 0, days: 9, is_exact: false }]
}

test "limits give way to three arrival dates" {
  limited = [ours(8, 50), theirs(9, 90, mentions: [8])]
  expect figures(learn(taking([5, 6]) + limited).outward) == (6, 40, :rough)
  expect figures(learn(taking([5, 6, 7]) + limited).outward) == (6, 7, :learned)
}

test "word at a visit, or a reply that's dated too early, times nothing" {
  letters = [ours(1, 0, arrival: :confirmed(60)), ours(2, 50), theirs(3, 40, mentions: [2])]
  expect learn(letters).outward.basis == :guess
}

test "a late mention doesn't time a letter at more than it's known to have taken" {
  mentioned_late = theirs(2, 38, arrival: :dated(42), mentions: [1])
  expect figures(learn([ours(1, 0, arrival: :confirmed(3)), mentioned_late]).outward)
    == (3, 14, :rough)
  expect figures(learn([ours(1, 0, arrival: :confirmed(50)), mentioned_late]).outward)
    == (38, 38, :rough)
}

test "old letters are forgotten, in whatever order they were logged" {
  letters = taking(List.filled(20, 30) + List.filled(12, 6))
  expect figures(learn(letters.reversed()).outward) == (6, 6, :learned)
}

test "among ten letters, one straggler doesn't set the slow figure" {
  expect figures(learn(taking([5, 5, 6, 6, 7, 8, 8, 9, 12, 60])).outward) == (8, 12, :learned)
  expect figures(learn(taking([5, 6, 6, 7, 8, 8, 9, 12, 60])).outward) == (8, 60, :learned)
}

type Week = Int where 0 <= it <= 40
data Sent { is_outward: Bool, week: Week, takes: Week, is_dated: Bool, is_mentioned: Bool }

// README.md's rule, worked out slowly from what happened, and with none of the code's helpers.
fn plain_figures(history: [Sent], is_outward: Bool) -> (Int, Int, Basis) {
  var timed = List<Sent>()
  for week in 0..=40 {
    for sent in history {
      if sent.week == week
          and sent.is_outward == is_outward
          and (sent.is_dated or sent.is_mentioned) {
        timed.push(sent)
      }
    }
  }

  if timed.is_empty() { return (7, 14, :guess) }
  is_learned = timed.count(sent => sent.is_dated) >= 3
  if is_learned { timed.retain(sent => sent.is_dated) }
  while timed.size > 12 { _ = timed.remove(0) }

  var days = timed.map(sent => if sent.is_dated { sent.takes } else { sent.takes + 1 }).sorted()
  slow = days[days.size - (if days.size >= 10 { 2 } else { 1 })]
  while days.size > 2 { days = days[1..days.size - 1] }
  usual = days[days.size - 1]
  if is_learned { (usual, slow, :learned) } else { (usual, max(slow, 14), :rough) }
}

// It takes four lists, so that there are often more letters than are remembered.
test "the figures agree with a plain reading of the rule" (
  a: List<Sent>,
  b: List<Sent>,
  c: List<Sent>,
  d: List<Sent>,
) {
  history = a + b + c + d
  var letters = List<Letter>()
  for id, sent in history {
    direction: Direction = if sent.is_outward { :outward } else { :homeward }
    (written, arrived) = (sent.week * 7, sent.week * 7 + sent.takes)
    letter = Letter { id, direction, written }
    letters.push(if sent.is_dated { Letter { ..letter, arrival: :dated(arrived) } } else { letter })
    if sent.is_mentioned {
      letters.push(Letter {
        id: -1 - id,
        direction: direction.opposite(),
        written: arrived + 1,
        mentions: [id],
      })
    }
  }

  expect figures(learn(letters).outward) == plain_figures(history, true)
  expect figures(learn(letters).homeward) == plain_figures(history, false)
}
