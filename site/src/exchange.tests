// A made-up family uses the forms and the buttons, and tells the truth. The test knows when each
// letter really arrived, and keeps a plain account of what the page has been told.
import ./agenda { Agenda }
import ./calendar { Day, to_date }
import ./draft { Draft, Mention }
import ./helpers { question }
import ./letter { Direction }
import ./log { Log }
import ./talk_draft { TalkDraft, questions_listed }

type Days = Int where 0 <= it <= 20
type Pick = Int where 0 <= it <= 5

// What a new letter or record says of the letters that have been had.
type Says = nothing | mentions | tells_arrival | answers

type Step =
  | write(Direction, takes: Days, Says)
  | wait(Days)
  | retitle(Pick)
  | confirm(Pick)
  | give_up(Pick)
  | settle(Pick)
  | delete(Pick)
  | talk(days_ago: Days, Says)
  | add_note(Pick)
  | delete_talk(Pick)
  | reopen(Pick)

type Steps = List<Step> where it.size <= 40

data Truth {
  id: Int,
  direction: Direction,
  written: Day,
  arrives: Day,
  is_reported: Bool,
  is_settled: Bool = false,
  mentioned_by: List<Int> = [],  // This has the records that say it had come, too.
  answered_by: List<Int> = [],
  ticked_by: List<Int> = [],
}

type Family { log: Log = Log("Rosa"), truths: List<Truth> = [], today: Day = 100 }

// Ours is logged on the day that it's written, and theirs on the day that it comes.
fn Family.write(edit self, direction: Direction, takes: Days, says: Says) {
  written = if direction == :outward { @today } else { @today - takes }
  var draft = Draft { ..Draft(direction, @today), written: to_date(written) }
  draft.questions[0].text = "Well?"
  had = @truths.filter(
    it => says != :nothing and it.direction != direction and it.arrives <= written
  )
  for other in had {
    arrived = if says == :tells_arrival { some(to_date(other.arrives)) } else { none }
    letter = @log.letter(other.id) else panic("each truth has its letter")
    draft.mentions.push(Mention { letter, arrived })
    if says == :answers { draft.set_answered(letter, 1, true) }
  }

  id = draft.save(edit @log, @today)
  for edit other in @truths {
    if not had.any(it => it.id == other.id) { continue }
    other.mentioned_by.push(id)
    if says == :tells_arrival { other.is_reported = true }
    if says == :answers { other.answered_by.push(id) }
  }

  is_reported = direction == :homeward
  @truths.push(Truth { id, direction, written, arrives: written + takes, is_reported })
}

// They go through each letter that the form offers, and say whether it had come.
fn Family.talk(edit self, day: Day, says: Says) {
  var draft = TalkDraft(day)
  report = @log.report(@today)
  offered = draft.letters_offered(report).map(trip => trip.letter.id)
  listed = questions_listed(report, Agenda(report, none), draft.date)
  asked = draft.questions_offered(report, listed).map(thread => thread.id.letter)
  for at, truth in @truths {
    if says == :answers and asked.has(truth.id) { draft.set_ticked(@log.letters[at], 1, true) }
    if says == :nothing or not offered.has(truth.id) { continue }
    draft.toggle_mark(@log.letters[at], truth.arrives <= day)
    if says == :tells_arrival {
      draft.marks[draft.marks.size - 1].arrived = to_date(truth.arrives)
    }
  }

  id = draft.save(edit @log, @today)
  for edit truth in @truths {
    if says == :answers and asked.has(truth.id) { truth.ticked_by.push(id) }
    if says == :nothing or not offered.has(truth.id) or truth.arrives > day { continue }
    truth.mentioned_by.push(id)
    if says == :tells_arrival { truth.is_reported = true }
  }
}

fn Family.take_step(edit self, step: Step) {
  match step {
    :write(direction, takes, says) => @write(direction, takes, says)
    :wait(days) => @today += days
    :retitle(at) if at < @truths.size => {
      draft = Draft { ..Draft.of(@log.letters[at], @log), about: "Day {@today}" }
      _ = draft.save(edit @log, @today)
    }
    :confirm(at) if at < @truths.size and @truths[at].arrives <= @today => {
      @log.confirm(@truths[at].id, @today)
      @truths[at].is_reported = true
    }
    :give_up(at) if at < @truths.size => @log.give_up(@truths[at].id, @today)
    :settle(at) if at < @truths.size => {
      @log.set_settled(question(@truths[at].id, 1), true)
      @truths[at].is_settled = true
    }
    :delete(at) if at < @truths.size => {
      id = @truths.remove(at).id
      @log.remove(id)
      for edit other in @truths {
        other.mentioned_by.retain(reply => reply != id)
        other.answered_by.retain(reply => reply != id)
      }
    }
    :talk(days_ago, says) => @talk(@today - days_ago, says)
    :add_note(at) if at < @log.talks.size => {
      draft = TalkDraft { ..TalkDraft.of(@log.talks[at], @log), note: "Day {@today}" }
      _ = draft.save(edit @log, @today)
    }
    :delete_talk(at) if at < @log.talks.size => {
      id = @log.talks[at].id
      @log.remove_talk(id)
      for edit truth in @truths {
        truth.mentioned_by.retain(talk => talk != id)
        truth.ticked_by.retain(talk => talk != id)
      }
    }
    :reopen(at) if at < @truths.size => {
      @log.set_settled(question(@truths[at].id, 1), false)
      @truths[at].is_settled = false
      @truths[at].ticked_by.clear()
    }
    else => {}
  }
}

test "a truthful form is never refused, and the lists agree with what happened" (steps: Steps) {
  var family = Family {}
  for step in steps {
    family.take_step(step)
    report = family.log.report(family.today)
    agenda = Agenda(report, none)
    expect report.trips.size == family.truths.size
    for truth in family.truths {
      is_acknowledged = truth.is_reported or not truth.mentioned_by.is_empty()
      expect report.trip(truth.id)?.is_acknowledged == is_acknowledged
      expect not (is_acknowledged and agenda.to_check.any(it => it.letter.id == truth.id))

      topics = if truth.direction == :outward { agenda.to_ask } else { agenda.to_answer }
      topic = copy topics.first_where(it => it.id == question(truth.id, 1))
      expect (topic?.is_open() else false)
        == (not truth.is_settled and truth.answered_by.is_empty() and truth.ticked_by.is_empty())
      if topic?.standing is some(:overlooked(reply)) { expect reply.written >= truth.arrives }
    }
  }
}

type Move =
  | send_back(Pick, Days)
  | clear(Pick)
  | stop_looking(Pick)
  | keep_looking(Pick)
  | other(Step)

type Moves = List<Move> where it.size <= 20

fn Family.set_return(edit self, at: Int, day: Day?) {
  came_back = day.map(it => to_date(it))
  draft = Draft { ..Draft.of(@log.letters[at], @log), came_back, return_reason: "No stickers" }
  _ = draft.save(edit @log, @today)
}

fn Family.is_listed(self, id: Int) -> Bool {
  @log.report(@today).missing.any(trip => trip.letter.id == id)
}

fn Family.is_to_be_checked(self, id: Int) -> Bool {
  Agenda(@log.report(@today), none).to_check.any(trip => trip.letter.id == id)
}

// Returns false if the page has no such button. "We talked" offers other letters once some have
// come back, so the records are all made beforehand.
fn Family.make_move(edit self, move: Move) -> Bool {
  match move {
    :stop_looking(at) if at < @truths.size and @is_to_be_checked(@truths[at].id) =>
      @log.give_up(@truths[at].id, @today)
    :keep_looking(at) if at < @truths.size => {
      id = @truths[at].id
      if @log.report(@today).trip(id)?.is_given_up() != true { return false }
      @log.look_again(id)
    }
    :other(step) if step is not :talk(_, _) | :give_up(_) => @take_step(step)
    else => return false
  }

  true
}

// Its twin does all that it can of what the family does, but never enters a return.
test "returns change neither delay, and clearing them leaves the log that a twin has" (
  steps: Steps,
  moves: Moves,
) {
  var family = Family {}
  for days in [30, 3] {
    family.write(:outward, 9, :nothing)
    family.today += days
  }

  for step in steps { family.take_step(step) }
  var twin = copy family
  for move in moves {
    match move {
      :send_back(at, days)
          if at < family.truths.size and family.truths[at].direction == :outward => {
        (id, was_back) = (family.truths[at].id, family.log.letters[at].came_back is not none)
        family.set_return(at, min(family.today, family.truths[at].written + days))
        is_acknowledged =
          family.truths[at].is_reported or not family.truths[at].mentioned_by.is_empty()
        expect was_back or family.is_listed(id) == not is_acknowledged
        expect was_back or family.is_to_be_checked(id)
      }
      :clear(at) if at < family.truths.size => family.set_return(at, none)
      else => if family.make_move(move) { _ = twin.make_move(move) }
    }

    expect family.log.report(family.today).delays == twin.log.report(twin.today).delays
  }

  for at in 0..family.truths.size { family.set_return(at, none) }
  expect family.log == twin.log
}
