// A record as it's being filled in, and the checks that it has to pass to go in the log.
import time { Date }
import unicode
import ./agenda { Agenda }
import ./calendar { Day, from_date, to_date }
import ./clash {
  check_records, first_confirmed_or_mentioned, is_confirmed_or_mentioned_by, records_agree,
}
import ./letter { Letter, QuestionId }
import ./log { Log, NoSuchTalk }
import ./refusal { BadArrival, Refusal, check_chosen, to_day }
import ./report { Report }
import ./talk { Kind, Mark, Talk, Tick, Word }
import ./thread { Thread }
import ./trip { Trip }

// Each of these holds its letter as it was when it was chosen, since another tab may change it.
pub data MarkField { letter: Letter, has_come: Bool, arrived: Date? = none }
pub data TickField { letter: Letter, number: Int, answer: Text = "" }
pub data ToldField { key number: Int, written: Date? = none, letter: Letter? = none }

pub data TalkDraft {
  original: Talk? = none,  // The record that's being corrected, as it was when the form opened.
  kind: Kind = :visit,
  date: Date?,
  note: Text = "",
  marks: List<MarkField> = [],
  ticks: List<TickField> = [],
  told: List<ToldField> = [],
}

pub fn TalkDraft.new(day: Day) -> TalkDraft {
  var draft = TalkDraft { date: to_date(day) }
  draft.add_told()
  draft
}

pub fn TalkDraft.of(talk: Talk, log: Log) -> TalkDraft {
  var draft = TalkDraft {
    original: talk,
    kind: talk.kind,
    date: to_date(talk.day),
    note: talk.note,
  }

  for mark in talk.marks {
    letter = log.letter(mark.letter) else continue
    arrived = if mark.word is :came_on(day) { some(to_date(day)) } else { none }
    draft.marks.push(MarkField { letter, has_come: mark.word != :had_not_come, arrived })
  }

  for tick in talk.ticks {
    letter = log.letter(tick.question.letter) else continue
    draft.ticks.push(TickField { letter, number: tick.question.number, answer: tick.answer })
  }

  for number, id in talk.told_of {
    letter = log.letter(id) else continue
    draft.told.push(ToldField { number, written: to_date(letter.written), letter })
  }

  if draft.told.is_empty() { draft.add_told() }
  draft
}

pub fn TalkDraft.add_told(edit self) {
  @told.push(ToldField { number: (@told.last()?.number else 0) + 1 })
}

pub fn TalkDraft.find_mark(self, id: Int) -> Size? { @marks.find_where(it => it.letter.id == id) }

// Choosing what's already chosen unmarks the letter.
pub fn TalkDraft.toggle_mark(edit self, letter: Letter, has_come: Bool) {
  was_chosen = @marks.any(it => it.letter.id == letter.id and it.has_come == has_come)
  @marks.retain(it => it.letter.id != letter.id)
  if not was_chosen { @marks.push(MarkField { letter, has_come }) }
}

pub fn TalkDraft.find_tick(self, id: QuestionId) -> Size? {
  @ticks.find_where(it => it.question() == id)
}

pub fn TalkDraft.set_ticked(edit self, letter: Letter, number: Int, is_ticked: Bool) {
  @ticks.retain(it => it.question() != QuestionId { letter: letter.id, number })
  if is_ticked { @ticks.push(TickField { letter, number }) }
}

// Until the form has a date, nothing is too late for it.
fn TalkDraft.is_by_then(self, day: Day) -> Bool { @date is not some(date) or to_date(day) <= date }

// The letters that were in doubt on the record's day, and any that it marks or did mark.
pub fn TalkDraft.letters_offered(self, report: Report) -> List<Trip> {
  report.trips.filter(trip => {
    id = trip.letter.id
    is_in_doubt = match trip.status {
      :arrived(_) | :given_up | :came_back(_) => false
      :had_by(day) => not @is_by_then(day)
      :in_the_mail | :awaiting_word | :missing(_) => true
    }

    (trip.letter.direction == :outward and is_in_doubt and @is_by_then(trip.letter.written))
      or @find_mark(id) is not none
      or (@original is some(opened) and opened.marks.any(mark => mark.letter == id))
  })
}

// The questions on the next visit's list, and those that it would have for a visit on this date.
pub fn questions_listed(report: Report, agenda: Agenda, date: Date?) -> Set<QuestionId> {
  claim every day: Day {
    if date is some(entered) and time.epoch_day(entered) == day {
      every id: QuestionId {
        result.has(id) == (agenda.lists(id) or Agenda(report, day).lists(id))
      }
    }
  }

  visit = if date is some(entered) { from_date(entered) } else { none }
  Set.of(agenda.question_ids() + Agenda(report, visit).question_ids())
}

// Those of the listed questions that had been asked by then, and any that it ticks or did tick.
pub fn TalkDraft.questions_offered(self, report: Report, listed: Set<QuestionId>) -> List<Thread> {
  claim if @date is some(date) {
    every thread in report.threads {
      spec was_asked = thread.asked_in.written <= time.epoch_day(date)
      result.has(thread) == ((listed.has(thread.id) and was_asked) or @has_ticked(thread.id))
    }
  }

  report.threads.filter(thread => {
    (listed.has(thread.id) and @is_by_then(thread.asked_in.written)) or @has_ticked(thread.id)
  })
}

fn TalkDraft.has_ticked(self, id: QuestionId) -> Bool {
  @find_tick(id) is not none or (@original is some(opened) and opened.settles(id.letter, id.number))
}

// The letter that this field was opened with, unless it has been given another date since.
fn ToldField.kept(self) -> read Letter? {
  if @letter is some(letter) and to_date(letter.written) == @written { letter } else { none }
}

// Whether the record that's being corrected is where this arrival date came from.
fn TalkDraft.gave_date(self, letter: Int, day: Day) -> Bool {
  @original is some(opened) and opened.marks.has(Mark { letter, word: :came_on(day) })
}

// Whether `later` shows all that `letter` did. It may have gained an arrival date, but only in
// place of none or of this record's own, and not after anything else says that it had come.
spec fn TalkDraft.spares(self, log: Log, letter: Letter, later: Letter) -> Bool {
  identical(later, Letter { ..letter, arrival: later.arrival })
    and (later.arrival == letter.arrival
      or (later.arrival is :dated(day) and @may_date(log, letter, day)))
}

spec fn TalkDraft.may_date(self, log: Log, letter: Letter, day: Day) -> Bool {
  opaque

  spec others = log.talks.filter(talk => talk.id != @original?.id)
  (letter.arrival is not :dated(known) or @gave_date(letter.id, known))
    and not is_confirmed_or_mentioned_by(log.letters, others, letter, day - 1)
}

// Puts the record in the log, with its arrival dates and awaited letters. Returns its id.
pub fn TalkDraft.save(self, edit log: Log, today: Day) -> Int {
  claim if fails { identical(log, old log) }
  claim if records_agree(old log) { records_agree(log) }
  claim log.visits == old log.visits

  // Editing a record never takes away what another record or a letter shows.
  claim every talk in old log.talks { talk.id == @original?.id or log.talks.has(talk) }
  claim log.letters.size >= old log.letters.size
    and every i, letter in old log.letters { @spares(old log, letter, log.letters[i]) }

  // Nor is it saved over another tab's change to the record.
  claim if succeeds and @original is some(opened) { (old log.talks).has(opened) }

  // It's from no later than today, and gives no arrival after its own day.
  claim if succeeds {
    any talk in log.talks { talk.id == result and talk.day <= today and looks_back(talk) }
  }

  @check_unchanged(log)
  var next = copy log
  var talk = @to_talk(log, today)
  @note_arrivals(edit next, log, talk)
  talk.told_of = @note_told_letters(edit next)
  if @original is none { talk.id = next.add_talk(talk) } else { next.revise_talk(talk) }
  check_records(log, next)
  log = next
  talk.id
}

spec fn looks_back(talk: Talk) -> Bool {
  every mark in talk.marks { mark.word is not :came_on(day) or day <= talk.day }
}

fn TalkDraft.check_unchanged(self, log: Log) {
  if @original is some(opened) {
    current = log.talk(opened.id) else fail NoSuchTalk {}
    if current != opened { fail Refusal.changed_meanwhile }
  }

  for mark in @marks { check_chosen(log, mark.letter) }
  for tick in @ticks_still_asked(log) { check_chosen(log, tick.letter) }
  for field in @told { check_chosen(log, field.kept() else continue) }
}

fn TalkDraft.ticks_still_asked(self, log: Log) -> List<TickField> {
  @ticks.filter(tick => log.still_asks(tick.question()))
}

// What the form says of a letter or a question that has been deleted meanwhile is dropped.
fn TalkDraft.to_talk(self, log: Log, today: Day) -> Talk {
  claim if succeeds {
    result.day <= today and (@original is none or @original?.id == result.id)
  }

  day = to_day(@date else fail Refusal.no_date)
  if day > today { fail Refusal.in_the_future }
  var talk = Talk { id: @original?.id else 0, kind: @kind, day, note: unicode.trim(@note) }
  for mark in @marks {
    if log.letter(mark.letter.id) is none { continue }
    talk.marks.push(Mark { letter: mark.letter.id, word: mark.word() })
  }

  for tick in @ticks_still_asked(log) {
    talk.ticks.push(Tick { question: tick.question(), answer: unicode.trim(tick.answer) })
  }

  talk
}

fn MarkField.word(self) -> Word {
  if not @has_come { return :had_not_come }
  :came_on(to_day(@arrived else return :had_come))
}

fn TickField.question(self) -> QuestionId { QuestionId { letter: @letter.id, number: @number } }

// Gives the letters in `next` the days on which they're said to have come.
fn TalkDraft.note_arrivals(self, edit next: Log, log: Log, talk: Talk) {
  proved require identical(next, log)
  claim if succeeds { looks_back(talk) }
  claim identical(next.talks, log.talks) and next.visits == log.visits
  claim next.letters.size == log.letters.size
    and every i, letter in log.letters { @spares(log, letter, next.letters[i]) }

  for mark in talk.marks {
    :came_on(day) = mark.word else continue
    letter = log.letter(mark.letter) else panic("only letters that are in the log are marked")
    if @fault_in(log, talk, letter, day) is some(why) {
      fail Refusal.bad_arrival(talk, letter, day, why)
    }

    next.date_arrival(letter.id, day) catch _ { panic("it has just been found") }
  }
}

fn TalkDraft.fault_in(self, log: Log, talk: Talk, letter: Letter, day: Day) -> BadArrival? {
  claim if result is none {
    letter.written <= day <= talk.day
      and (letter.arrival == :dated(day) or @may_date(log, letter, day))
  }

  if day > talk.day { return :after_talk }
  if day < letter.written { return :before_written }
  if letter.arrival is :dated(known) {
    if not @gave_date(letter.id, known) { return :already_dated(known) }
    if known == day { return none }
  }

  others = log.talks.filter(other => other.id != @original?.id)
  first = try first_confirmed_or_mentioned(log.letters, others, letter)
  if first < day { :after_word(first) } else { none }
}

// Returns the ids of the letters that they told of, and adds as awaited those that the log lacks.
fn TalkDraft.note_told_letters(self, edit log: Log) -> List<Int> {
  claim identical(log.talks, old log.talks) and log.visits == old log.visits
  claim log.letters.size >= old log.letters.size
    and every i, letter in old log.letters { identical(log.letters[i], letter) }

  var ids = List<Int>()
  for field in @told {
    written = to_day(field.written else continue)
    id = if field.kept() is some(kept) {
      log.letter(kept.id)?.id else continue
    } else {
      log.find_or_await(written)
    }

    if not ids.has(id) { ids.push(id) }
  }

  ids
}
