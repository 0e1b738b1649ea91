// A made-up family, for a first look at the page. Its dates are counted back from today, so that
// there's always a letter in the mail, one that's missing, and a pair that have crossed.
import ./calendar { Day, to_date }
import ./letter { Direction, Letter, Question, QuestionId }
import ./log { Log }
import ./talk { Mark, Talk, Tick }

data Sample {
  direction: Direction,
  days_ago: Int,
  took: Int? = none,
  about: Text,
  asks: List<Text> = [],
  mentions: List<Int> = [],
  answers: List<(Int, Int)> = [],
}

// The first of these is given the id 1, and so on.
const samples: List<Sample> = [
  Sample {
    direction: :outward,
    days_ago: 72,
    took: 10,
    about: "Grandma’s move",
    asks: ["Did the money reach your account?", "Are you warm enough at night?"],
  },
  Sample {
    direction: :homeward,
    days_ago: 60,
    took: 4,
    about: "A job in the library",
    asks: ["How is Biscuit’s leg?"],
    mentions: [1],
    answers: [(1, 1)],
  },
  Sample {
    direction: :outward,
    days_ago: 54,
    took: 12,
    about: "Biscuit is walking again",
    asks: ["Which books should we order?"],
    mentions: [2],
    answers: [(2, 1)],
  },
  Sample { direction: :homeward, days_ago: 51, took: 5, about: "A drawing for Maya" },
  Sample {
    direction: :outward,
    days_ago: 44,
    about: "Photos from Maya’s recital",
    asks: ["How many photos can you keep?"],
    mentions: [4],
  },
  Sample {
    direction: :homeward,
    days_ago: 40,
    took: 9,
    about: "A list of books",
    mentions: [3],
    answers: [(3, 1)],
  },
  Sample { direction: :homeward, days_ago: 36, took: 3, about: "Passed the math test" },
  Sample {
    direction: :outward,
    days_ago: 29,
    took: 9,
    about: "So proud of you",
    asks: ["Did you get to see the dentist?", "Is Uncle Ray on your visitor list?"],
    mentions: [6, 7],
  },
  Sample {
    direction: :homeward,
    days_ago: 18,
    took: 4,
    about: "Ray is approved",
    asks: ["What is Grandma’s new address?"],
    mentions: [8],
    answers: [(8, 2)],
  },
  Sample {
    direction: :outward,
    days_ago: 12,
    about: "Maya lost a tooth",
    asks: ["Would Sunday evenings work for calls?"],
  },
  Sample { direction: :homeward, days_ago: 9, took: 5, about: "Started the second book" },
  Sample {
    direction: :outward,
    days_ago: 2,
    about: "Grandma’s address, and a crossword",
    mentions: [9, 11],
    answers: [(9, 1)],
  },
]

pub fn example_log(today: Day) -> Log {
  var log = Log("Danny")
  for sample in samples { _ = log.add(sample.letter(today)) }
  log.plan_visit(today - 57, today - 57)
  log.plan_visit(today + 6, today)
  birthday = to_date(today + 24)
  log.add_occasion("Birthday", birthday.month, birthday.day)
  anniversary = to_date(today + 101)
  log.add_occasion("Anniversary", anniversary.month, anniversary.day)
  _ = log.add_talk(past_visit(today))
  log
}

fn past_visit(today: Day) -> Talk {
  warmth = QuestionId { letter: 1, number: 2 }
  Talk {
    id: 0,
    kind: :visit,
    day: today - 57,
    note: "Danny looked well, and Maya beat him at cards.",
    marks: [Mark { letter: 1, word: :came_on(today - 62) }],
    ticks: [Tick { question: warmth, answer: "Yes, now that he has a second blanket." }],
    told_of: [2],
  }
}

fn Sample.letter(self, today: Day) -> Letter {
  written = today - @days_ago
  Letter {
    id: 0,
    direction: @direction,
    written,
    arrival: if @took is some(days) { :dated(written + days) } else { :unknown },
    about: @about,
    questions: List.filled_by(@asks.size, i => Question { number: i + 1, text: @asks[i] }),
    mentions: @mentions,
    answers: @answers.map(((letter, number)) => QuestionId { letter, number }),
  }
}
