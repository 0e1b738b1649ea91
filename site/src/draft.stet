// A letter as it's being filled in, and the checks that it has to pass to go in the log.
import time { Date }
import unicode
import ./calendar { Day, from_date, to_date }
import ./clash { check_records, records_agree }
import ./join { Joining }
import ./letter { Arrival, CardFor, Direction, Letter, Question, QuestionId, Return, number_after }
import ./log { Log, NoSuchLetter, is_joining_of, spares_others }
import ./receipt { is_acknowledged }
import ./talk { Talk, as_heard }
import ./thread { answers, is_unresolved }

pub data Mention {
  letter: Letter,  // As it was when it was chosen, since its id may have passed to another by now.
  arrived: Date? = none,  // Replies often say this, and that's how the outward delay is learned.
  is_from_tick: Bool = false,  // It's only here because one of the letter's questions is ticked.
}

// What the form has been told of a question that now has these words.
pub data Rewording { number: Int, text: Text, is_same: Bool }

pub data Draft {
  original: Letter? = none,  // The letter that's being corrected, as it was when the form opened.
  direction: Direction,
  written: Date? = none,
  arrived: Date? = none,
  is_in_hand: Bool = false,  // The family has it, even if `arrived` is left blank.
  about: Text = "",
  questions: List<Question> = [],
  next_number: Int = 1,
  rewordings: List<Rewording> = [],
  mentions: List<Mention> = [],
  search: Text = "",  // What has been typed to find a letter to mention.
  answers: List<QuestionId> = [],
  told_of: Date? = none,  // The date of an earlier letter of theirs that this one speaks of.
  card_for: CardFor? = none,
  came_back: Date? = none,
  return_reason: Text = "",
}

pub type Problem =
  | no_written_date
  | unlikely_year
  | in_the_future
  | arrives_before_written
  | back_before_written
  | told_of_later_letter
  | changed_meanwhile
  | mention_not_chosen
  | mention_changed(Letter)
  | same_or_new(Text)
  | read_too_soon(reply: Letter, mentioned: Letter)

pub fn Draft.new(direction: Direction, today: Day) -> Draft {
  claim result.mentions.is_empty()

  var draft = match direction {
    :outward => Draft { direction, written: to_date(today) }
    :homeward => Draft { direction, arrived: to_date(today), is_in_hand: true }
  }

  draft.add_question()
  draft
}

pub fn Draft.of(letter: Letter, log: Log) -> Draft {
  claim every mention in result.mentions { not mention.is_from_tick }

  var draft = Draft {
    original: letter,
    direction: letter.direction,
    written: to_date(letter.written),
    is_in_hand: letter.direction == :homeward and not letter.is_awaited(),
    about: letter.about,
    questions: letter.questions,
    next_number: number_after(letter.questions),
    mentions: Set.of(letter.mentions).filter_map(id => Mention { letter: try log.letter(id) }),
    answers: letter.answers,
    card_for: letter.card_for,
  }

  if letter.arrival is :dated(day) { draft.arrived = to_date(day) }
  if letter.came_back is some(back) {
    (draft.came_back, draft.return_reason) = (to_date(back.day), back.reason)
  }

  if draft.questions.is_empty() { draft.add_question() }
  draft
}

// A form never gives out a number twice, or a new question would inherit a removed one's answers.
pub fn Draft.add_question(edit self) {
  @questions.push(Question { number: @next_number, text: "" })
  @next_number += 1
}

// The answered or settled question that this one has been typed over, if its words now differ. One
// that's left blank is just removed.
pub fn Draft.typed_over(self, question: Question, log: Log) -> Question? {
  opened = try @original
  words = unicode.trim(question.text)
  as_heard(log.talks, opened).questions.first_where(earlier => {
    earlier.number == question.number
      and not words.is_empty()
      and words != unicode.trim(earlier.text)
      and (earlier.is_settled or log.letters.any(reply => answers(reply, opened, earlier)))
  })
}

// This is none until the form has been told, and again if the words are changed after that.
pub fn Draft.is_same_question(self, question: Question) -> Bool? {
  words = unicode.trim(question.text)
  @rewordings.first_where(it => it.number == question.number and it.text == words)?.is_same
}

pub fn Draft.set_same_question(edit self, question: Question, is_same: Bool) {
  @rewordings.retain(it => it.number != question.number)
  @rewordings.push(Rewording {
    number: question.number,
    text: unicode.trim(question.text),
    is_same,
  })
}

pub fn Draft.set_mentions(edit self, letters: [Letter]) {
  claim if (old self).has_no_stray_mention() { @has_no_stray_mention() }

  @mentions = letters.map(
    letter => @mentions.first_where(it => it.letter.id == letter.id) else Mention { letter }
  )
  @answers = @answers.filter(answer => @does_mention(answer.letter))
}

pub fn Draft.does_mention(self, id: Int) -> Bool { @mentions.any(it => it.letter.id == id) }

fn Draft.does_answer(self, id: Int) -> Bool { @answers.any(answer => answer.letter == id) }

// Whether each mention that's only there for a tick still has one.
spec fn Draft.has_no_stray_mention(self) -> Bool {
  every mention in @mentions {
    not mention.is_from_tick or any answer in @answers { answer.letter == mention.letter.id }
  }
}

// To answer a question is to mention the letter that asked it. So the first tick for a letter
// brings a mention, which goes with the last.
pub fn Draft.set_answered(edit self, asked_in: Letter, number: Int, is_answered: Bool) {
  id = asked_in.id
  question = QuestionId { letter: id, number }
  if is_answered and not @does_answer(id) and not @does_mention(id) {
    @mentions.push(Mention { letter: asked_in, is_from_tick: true })
  }

  @answers.retain(answer => answer != question)
  if is_answered {
    @answers.push(question)
  } else if not @does_answer(id) {
    // One that stays for its arrival date is the family's own from now on.
    @mentions.retain(it => it.letter.id != id or not it.is_from_tick or it.arrived is not none)
    @mentions = @mentions.map(it => if it.letter.id == id {
      Mention { ..it, is_from_tick: false }
    } else {
      it
    })
  }
}

// For claims, which can't edit a draft.
fn Draft.with_answer(self, asked_in: Letter, number: Int, is_answered: Bool) -> Draft {
  var draft = copy self
  draft.set_answered(asked_in, number, is_answered)
  draft
}

pub proof fn ticks_leave_nothing_behind(draft: Draft, asked_in: Letter, number: Int) {
  require draft.has_no_stray_mention()

  spec ticked = draft.with_answer(asked_in, number, true)
  spec unticked = draft.with_answer(asked_in, number, false)
  claim ticked.has_no_stray_mention() and unticked.has_no_stray_mention()

  // Unticking takes no mention but one that a tick for this letter added, and that has no date.
  claim every mention in draft.mentions {
    (mention.is_from_tick and mention.arrived is none and mention.letter.id == asked_in.id)
      or any kept in unticked.mentions {
        kept.letter == mention.letter and kept.arrived == mention.arrived
      }
  }
}

// Ticking an answer and unticking it leaves the form as it was.
pub proof fn unticking_undoes_ticking(draft: Draft, asked_in: Letter, number: Int) {
  require draft.has_no_stray_mention()
  require not draft.answers.has(QuestionId { letter: asked_in.id, number })

  spec after = draft.with_answer(asked_in, number, true).with_answer(asked_in, number, false)
  claim after == draft

  prove after.answers == draft.answers
  prove after.mentions == draft.mentions by { cases draft.does_answer(asked_in.id) }
}

// The letter that this draft stands for. A new one may be a letter that's been awaited.
pub fn Draft.replaces(self, log: Log) -> Int? {
  if @original is not none or @direction == :outward { return @original?.id }
  log.letters.first_where(it => it.is_awaited() and to_date(it.written) == @written)?.id
}

// README.md's rule for joining, with the edited letter as the form now has it.
spec fn Draft.may_join(self, other: Letter) -> Bool {
  @original is some(opened)
    and opened.id != other.id
    and @direction == :homeward
    and other.direction == :homeward
    and is_entered(@written, other.written)
    and opened.written != other.written
    and (other.arrival is :unknown | :given_up or (@arrived is none and not @is_in_hand))
    and not other.mentions.has(opened.id)
    and every mention in @mentions { mention.letter.id != other.id }
}

// The letter of theirs that this one turns out to be, now that its date has been corrected.
pub fn Draft.twin(self, log: Log) -> Letter? {
  claim if result is some(twin) { log.letters.has(twin) and @may_join(twin) }
  claim every other in log.letters {
    if @may_join(other) { result is some(twin) and twin.id <= other.id }
  }

  opened = try @original
  if @direction == :outward or to_date(opened.written) == @written { return none }
  has_come = @is_in_hand or @arrived is not none
  log.letters.first_where(other => {
    other.id != opened.id
      and other.direction == :homeward
      and to_date(other.written) == @written
      and (other.is_awaited() or not has_come)
      and not @does_mention(other.id)
      and not other.mentions.has(opened.id)
  })
}

// Whether `later` is the same letter, and shows all that `letter` did of which letters arrived.
spec fn shows_as_much(letter: Letter, later: Letter) -> Bool {
  later.id == letter.id
    and later.direction == letter.direction
    and (letter.arrival is :unknown | :given_up or later.arrival is :dated(_) | :confirmed(_))
    and (every id in letter.mentions { later.mentions.has(id) })
    and every answer in letter.answers {
      later.answers.has(answer) or later.mentions.has(answer.letter)
    }
}

// Whether that's so of each letter, apart from one that has been corrected.
spec fn keeps_evidence(before: [Letter], after: [Letter], corrected: Int?) -> Bool {
  before.size <= after.size and every i, letter in before {
    after[i].id == letter.id and (corrected == letter.id or shows_as_much(letter, after[i]))
  }
}

// Whether each letter but the one with this id still says all that it did. It may only have lost an
// answer to a question that this one no longer asks.
spec fn keeps_what_others_say(before: [Letter], after: [Letter], id: Int) -> Bool {
  before.size <= after.size and every i, letter in before {
    letter.id == id
      or (after[i].written == letter.written
        and after[i].questions == letter.questions
        and after[i].came_back == letter.came_back
        and (every mentioned in letter.mentions { after[i].mentions.has(mentioned) })
        and every answer in letter.answers {
          after[i].answers.has(answer) or (answer.letter == id and not is_asked(after, answer))
        })
  }
}

spec fn is_asked(letters: [Letter], question: QuestionId) -> Bool {
  any letter in letters {
    letter.id == question.letter
      and any asked in letter.questions { asked.number == question.number }
  }
}

// Answers go by number, so a question has an answered or settled one's number only if it has its
// words too, or if the form was told that with these words it's the same question.
spec fn Draft.has_earned_number(self, letters: [Letter], talks: [Talk], asked: Question) -> Bool {
  @original is not some(opened) or every earlier in opened.questions {
    spec is_ticked = any talk in talks { talk.settles(opened.id, earlier.number) }
    earlier.number != asked.number
      or (is_unresolved(letters, opened, earlier) and not is_ticked)
      or asked.text == unicode.trim(earlier.text)
      or @rewordings.has(Rewording { number: asked.number, text: asked.text, is_same: true })
  }
}

spec fn Draft.is_earlier_letter(self, letter: Letter) -> Bool {
  letter.direction == :homeward
    and letter.id != @original?.id
    and is_entered(@told_of, letter.written)
    and not is_entered(@written, letter.written)
}

// The log as `enter` leaves it, and the letter's id, or none if that refuses.
spec fn Draft.entered(self, log: Log, today: Day) -> (Log, Int)? {
  var next = copy log
  id = @enter(edit next, today) catch _ { return none }
  (next, id)
}

// Enters the letter, and joins it to its twin if it has one. Returns its id.
pub fn Draft.save(self, edit log: Log, today: Day) -> Int {
  claim if fails { identical(log, old log) }
  claim if records_agree(old log) { records_agree(log) }

  // A mention that has been typed is never dropped for not having been chosen.
  claim if succeeds { unicode.trim(@search).is_empty() }

  // All that `enter` claims holds of a save. If there's a twin, one join follows it.
  claim if succeeds {
    @entered(old log, today) is some((entered, edited)) and match @twin(old log) {
      none => identical(log, entered) and result == edited
      some(twin) => log.letters.size == entered.letters.size - 1
        and Joining {
          before: entered.letters,
          after: log.letters,
          edited,
          twin: twin.id,
          joined: result,
        }.loses_nothing()
        and entered.letter(edited) is some(one)
        and entered.letter(twin.id) is some(other)
        and any joined in log.letters { joined.id == result and is_joining_of(one, other, joined) }
    }
  }

  if not unicode.trim(@search).is_empty() { fail Problem.mention_not_chosen }
  var next = copy log
  var id = @enter(edit next, today)
  if @twin(log) is some(twin) {
    id = next.join(id, twin.id)
    check_order(next.letters, [id])
  }

  check_records(log, next)
  log = next
  id
}

// Puts the letter in the log, along with what it says of other letters. Returns its id.
fn Draft.enter(self, edit log: Log, today: Day) -> Int {
  claim if fails { identical(log, old log) }

  // Correcting a letter spares the others, and logging a new one takes no acknowledgment away.
  claim if succeeds { spares_others(old log.letters, log.letters, result) }
  claim if succeeds { keeps_what_others_say(old log.letters, log.letters, result) }
  claim if succeeds { keeps_evidence(old log.letters, log.letters, @original?.id) }
  claim if succeeds and @original is some(corrected) { result == corrected.id }
  claim if @original is none {
    every i, letter in old log.letters {
      if is_acknowledged(old log.letters, letter) {
        log.letters[i].id == letter.id and is_acknowledged(log.letters, log.letters[i])
      }
    }
  }

  // The letter is in the log, and mentions each one that the form did, unless that has gone.
  claim if succeeds {
    any letter in log.letters {
      letter.id == result and letter.direction == @direction and every mention in @mentions {
        letter.mentions.has(mention.letter.id)
          or every known in old log.letters { known.id != mention.letter.id }
      }
    }
  }

  // What it says of other letters is said of the very ones that were chosen, as they were then.
  claim if succeeds {
    every mention in @mentions {
      every known in old log.letters { known.id != mention.letter.id or known == mention.letter }
    }
  }

  // No question is closed by what was said of another.
  claim if succeeds and @original is not none {
    any letter in log.letters {
      letter.id == result and every asked in letter.questions {
        @has_earned_number(old log.letters, old log.talks, asked)
      }
    }
  }

  // An earlier letter that it speaks of is in the log too, so that it's watched for.
  claim if succeeds and @told_of is not none {
    any earlier in log.letters { earlier.id != result and @is_earlier_letter(earlier) }
  }

  // Saving over another tab's change could erase the word that a letter had arrived.
  if @original is some(opened) {
    current = log.letter(opened.id) else fail NoSuchLetter {}
    if current != opened { fail Problem.changed_meanwhile }
  }

  for mention in @mentions {
    if log.letter(mention.letter.id) is some(current) and current != mention.letter {
      fail Problem.mention_changed(mention.letter)
    }
  }

  var next = copy log
  var letter = @to_letter(log, today)

  // A letter may have been deleted or undone while the form was open, and what the draft says of it
  // goes too.
  mentions = @mentions.filter(it => log.letter(it.letter.id) is not none)
  letter.mentions = mentions.map(it => it.letter.id)
  letter.answers.retain(answer => {
    log.letter(answer.letter) is some(asker) and asker.asks(answer.number)
  })

  if @told_of is some(date) {
    earlier = @note_earlier_letter(edit next, past_day(date, today), letter)
    if not letter.mentions.has(earlier) { letter.mentions.push(earlier) }
  }

  // This step only makes the proof quicker.
  prove every mention in @mentions {
    letter.mentions.has(mention.letter.id)
      or every known in log.letters { known.id != mention.letter.id }
  }

  id = @put(edit next, letter)
  changed = [id] + note_arrivals(edit next, mentions, today)
  check_order(next.letters, changed)

  // No acknowledgment is lost, since each other letter still shows all that it did.
  prove keeps_evidence(log.letters, next.letters, @original?.id)
  proof evidence_is_enough(log.letters, next.letters, @original?.id)
  log = next
  id
}

proof fn evidence_is_enough(before: [Letter], after: [Letter], corrected: Int?) {
  require keeps_evidence(before, after, corrected)
  claim every id: Int {
    if corrected is none or corrected == id { spares_others(before, after, id) }
  }

  claim if corrected is none {
    every i, letter in before {
      if is_acknowledged(before, letter) { is_acknowledged(after, after[i]) }
    }
  }
}

// Puts the letter in place of the one that it corrects or fills in, or else adds it.
fn Draft.put(self, edit log: Log, letter: Letter) -> Int {
  proved require letter.direction == @direction
  claim keeps_evidence(old log.letters, log.letters, @original?.id)
  claim if succeeds { keeps_what_others_say(old log.letters, log.letters, result) }
  claim if succeeds {
    (@original is none or @original?.id == result) and any saved in log.letters {
      saved.id == result
        and saved.direction == letter.direction
        and (@original is none or identical(saved.questions, letter.questions))
        and every id in letter.mentions { saved.mentions.has(id) }
    }
  }

  claim if succeeds {
    every known in old log.letters {
      known.id != result or known.id == @original?.id or is_entered(@written, known.written)
    }
  }

  // allow(slow-guard): It checks the numbers of one letter's few questions.
  id = @replaces(log) else return log.add(letter)
  whole = if @original is none and log.letter(id) is some(awaited) {
    fill_in(awaited, letter)
  } else {
    letter
  }

  prove if @original is none {
    every known in log.letters {
      if known.id == id { shows_as_much(known, Letter { ..whole, id }) }
    }
  }

  log.revise(Letter { ..whole, id })
  id
}

fn Draft.to_letter(self, log: Log, today: Day) -> Letter {
  // No day is made up, since a reply could be blamed by it. Each is one that was entered, or that
  // the letter had already, or else all that's said is that it's there by today.
  claim if succeeds {
    is_entered(@written, result.written) and match result.arrival {
      :dated(day) => is_entered(@arrived, day)
      :confirmed(day) => @arrived is none and (day == today or @original?.arrival == result.arrival)
      :unknown | :given_up => @arrived is none
    }
  }

  // One of the family's has a return just if a date was entered, which is from its writing to
  // today.
  claim if succeeds and @direction == :outward {
    match result.came_back {
      some(back) => is_entered(@came_back, back.day)
        and result.written <= back.day <= today
        and back.reason == unicode.trim(@return_reason)
      none => @came_back is none
    }
  }

  // With or without a return, one that isn't redated keeps what had been heard of its arrival.
  claim if succeeds and @original is some(opened) and result.written == opened.written {
    @arrived is not none
      or @is_in_hand
      or opened.arrival is :dated(_)
      or result.arrival == opened.arrival
  }

  written = past_day(@written else fail Problem.no_written_date, today)
  arrival: Arrival = match (@arrived, @original?.arrival) {
    (some(date), _) => arrival_on(past_day(date, today), written)
    // If it's been redated to after that word came, all that's sure is that it's there by now.
    (none, some(:confirmed(day))) => :confirmed(if day >= written { day } else { today })
    (none, _) if @is_in_hand => :confirmed(today)
    (none, some(:given_up)) => :given_up
    (none, _) => :unknown
  }

  Letter {
    id: 0,
    direction: @direction,
    written,
    arrival,
    about: unicode.trim(@about),
    questions: @questions_to_save(log),
    mentions: @mentions.map(it => it.letter.id),
    answers: @answers,
    card_for: @card_for,
    came_back: @return_to_save(written, today),
  }
}

// Correcting a return that has been given up on doesn't put it back on the missing list.
fn Draft.return_to_save(self, written: Day, today: Day) -> Return? {
  if @direction == :homeward { return none }
  day = past_day(try @came_back, today)
  if day < written { fail Problem.back_before_written }
  is_given_up = @original?.came_back?.is_given_up else false
  Return { day, reason: unicode.trim(@return_reason), is_given_up }
}

// One that's called a new question goes last, with a new number, as if it had just been added.
fn Draft.questions_to_save(self, log: Log) -> List<Question> {
  claim if succeeds {
    every asked in result { @has_earned_number(log.letters, log.talks, asked) }
  }

  var kept = List<Question>(), added = List<Question>()
  first_new = max(@next_number, number_after(@original?.questions else []))
  for question in @questions {
    text = unicode.trim(question.text)
    if text.is_empty() { continue }
    is_same = if @typed_over(question, log) is none {
      some(true)
    } else {
      @is_same_question(question)
    }

    if is_same is none { fail Problem.same_or_new(text) }
    if is_same == true {
      kept.push(Question { ..question, text })
    } else {
      added.push(Question { number: first_new + added.size, text })
    }
  }

  kept + added
}

spec fn is_entered(field: Date?, day: Int) -> Bool {
  field is some(date) and time.epoch_day(date) == day
}

// The form for a new letter doesn't show what had been heard of the awaited one, so that's kept.
fn fill_in(awaited: Letter, letter: Letter) -> Letter {
  claim every id in awaited.mentions { result.mentions.has(id) }
  claim every id in letter.mentions { result.mentions.has(id) }
  claim every answer in awaited.answers { result.answers.has(answer) }

  var questions = copy awaited.questions
  for asked in letter.questions {
    if awaited.questions.any(it => it.text == asked.text) { continue }
    questions.push(Question { ..asked, number: number_after(questions) })
  }

  Letter {
    ..letter,
    about: if letter.about.is_empty() { awaited.about } else { letter.about },
    questions,
    mentions: awaited.mentions + letter.mentions.filter(id => not awaited.mentions.has(id)),
    answers: awaited.answers + letter.answers.filter(answer => not awaited.answers.has(answer)),
  }
}

fn past_day(date: Date, today: Day) -> Day {
  if date > to_date(today) { fail Problem.in_the_future }
  from_date(date) else fail Problem.unlikely_year
}

fn arrival_on(day: Day, written: Day) -> Arrival {
  if day < written { fail Problem.arrives_before_written }
  :dated(day)
}

// Returns the id of their letter of that day, and adds it as awaited if the log doesn't have it.
// The letter that's being corrected doesn't count, though the log may still give it that date.
fn Draft.note_earlier_letter(self, edit log: Log, written: Day, later: Letter) -> Int {
  proved require @original is none or any known in log.letters { known.id == @original?.id }
  claim if succeeds {
    written < later.written and any earlier in log.letters {
      earlier.id != @original?.id and earlier.direction == :homeward and earlier.written == written
    }
  }

  if written >= later.written { fail Problem.told_of_later_letter }
  known = log.letters.first_where(
    it => it.direction == :homeward and it.written == written and it.id != @original?.id
  )?.id
  known else log.add(Letter { id: 0, direction: :homeward, written })
}

spec fn only_dates_arrivals(before: [Letter], after: [Letter]) -> Bool {
  after.size == before.size and every i, letter in before {
    identical(after[i], Letter { ..letter, arrival: after[i].arrival })
      and (after[i].arrival == letter.arrival or after[i].arrival is :dated(_))
  }
}

// Notes the days on which the mentioned letters are said to have come, and returns their ids.
fn note_arrivals(edit log: Log, mentions: [Mention], today: Day) -> List<Int> {
  claim only_dates_arrivals(old log.letters, log.letters)

  var ids = List<Int>()
  for mention in mentions {
    day = past_day(mention.arrived else continue, today)
    if day < (log.letter(mention.letter.id)?.written else continue) {
      fail Problem.arrives_before_written
    }

    log.date_arrival(mention.letter.id, day)
    ids.push(mention.letter.id)
  }

  ids
}

// Refuses a mention of a letter that its writer couldn't yet have seen, since some date is wrong.
fn check_order(letters: [Letter], changed: [Int]) {
  for letter in letters {
    if not changed.has(letter.id) { continue }
    for other in letters {
      if mentions_too_soon(letter, other) { fail Problem.read_too_soon(letter, other) }
      if mentions_too_soon(other, letter) { fail Problem.read_too_soon(other, letter) }
    }
  }
}

fn mentions_too_soon(reply: Letter, mentioned: Letter) -> Bool {
  if not reply.mentions.has(mentioned.id) { return false }
  if reply.acknowledges(mentioned) and mentioned.arrival is :dated(day) {
    return reply.written < day
  }

  reply.written < mentioned.written
}
