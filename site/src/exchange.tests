// A made-up family uses the form and the buttons, and tells the truth. The test knows when each
// letter really arrived, and keeps a plain account of what the page has been told.
import ./agenda { Agenda }
import ./calendar { Day, to_date }
import ./draft { Draft, Mention }
import ./helpers { question }
import ./letter { Direction }
import ./log { Log }

type Days = Int where 0 <= it <= 20
type Pick = Int where 0 <= it <= 5

// What a new letter says of those that its writer has had.
type Says = nothing | mentions | tells_arrival | answers

type Step =
  | write(Direction, takes: Days, Says)
  | wait(Days)
  | retitle(Pick)
  | confirm(Pick)
  | give_up(Pick)
  | settle(Pick)
  | delete(Pick)

type Steps = List<Step> where it.size <= 40

data Truth {
  id: Int,
  direction: Direction,
  written: Day,
  arrives: Day,
  is_reported: Bool,
  is_settled: Bool = false,
  mentioned_by: List<Int> = [],
  answered_by: List<Int> = [],
}

type Family { log: Log = Log("Rosa"), truths: List<Truth> = [], today: Day = 100 }

// Ours is logged on the day that it's written, and theirs on the day that it comes.
fn Family.write(edit self, direction: Direction, takes: Days, says: Says) {
  written = if direction == :outward { @today } else { @today - takes }
  var draft = Draft { ..Draft(direction, @today), written: to_date(written) }
  draft.questions[0].text = "Well?"
  had = @truths.filter(
    it => says != :nothing and it.direction != direction and it.arrives <= written
  )
  for other in had {
    arrived = if says == :tells_arrival { some(to_date(other.arrives)) } else { none }
    letter = @log.letter(other.id) else panic("each truth has its letter")
    draft.mentions.push(Mention { letter, arrived })
    if says == :answers { draft.set_answered(letter, 1, true) }
  }

  id = draft.save(edit @log, @today)
  for edit other in @truths {
    if not had.any(it => it.id == other.id) { continue }
    other.mentioned_by.push(id)
    if says == :tells_arrival { other.is_reported = true }
    if says == :answers { other.answered_by.push(id) }
  }

  is_reported = direction == :homeward
  @truths.push(Truth { id, direction, written, arrives: written + takes, is_reported })
}

fn Family.take_step(edit self, step: Step) {
  match step {
    :write(direction, takes, says) => @write(direction, takes, says)
    :wait(days) => @today += days
    :retitle(at) if at < @truths.size => {
      draft = Draft { ..Draft.of(@log.letters[at], @log), about: "Day {@today}" }
      _ = draft.save(edit @log, @today)
    }
    :confirm(at) if at < @truths.size and @truths[at].arrives <= @today => {
      @log.confirm(@truths[at].id, @today)
      @truths[at].is_reported = true
    }
    :give_up(at) if at < @truths.size => @log.give_up(@truths[at].id)
    :settle(at) if at < @truths.size => {
      @log.set_settled(question(@truths[at].id, 1), true)
      @truths[at].is_settled = true
    }
    :delete(at) if at < @truths.size => {
      id = @truths.remove(at).id
      @log.remove(id)
      for edit other in @truths {
        other.mentioned_by.retain(reply => reply != id)
        other.answered_by.retain(reply => reply != id)
      }
    }
    else => {}
  }
}

test "a truthful form is never refused, and the lists agree with what happened" (steps: Steps) {
  var family = Family {}
  for step in steps {
    family.take_step(step)
    report = family.log.report(family.today)
    agenda = Agenda(report, none)
    expect report.trips.size == family.truths.size
    for truth in family.truths {
      is_acknowledged = truth.is_reported or not truth.mentioned_by.is_empty()
      expect report.trip(truth.id)?.is_received() == is_acknowledged
      expect not (is_acknowledged and agenda.to_check.any(it => it.letter.id == truth.id))

      topics = if truth.direction == :outward { agenda.to_ask } else { agenda.to_answer }
      topic = copy topics.first_where(it => it.id == question(truth.id, 1))
      expect (topic?.is_open() else false)
        == (not truth.is_settled and truth.answered_by.is_empty())
      if topic?.standing is some(:overlooked(reply)) { expect reply.written >= truth.arrives }
    }
  }
}
