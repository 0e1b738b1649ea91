// The log that's on show, what has been worked out from it, and the changes that the views make.
import widgets/toasts
import ./clock
import ./example { example_log }
import ./letter { QuestionId }
import ./log { Log, NoSuchLetter }
import ./report { Report, in_written_order }

var example = example_log(clock.today)

pub live log = @example
pub live report = Report(in_written_order(@log.letters), clock.today)

// Makes a change, says that it's been made, and offers to take it back.
fn change(done: Str, make_change: pure fn(edit Log) fails NoSuchLetter) {
  before = copy @log
  make_change(edit @example) catch _ {
    return toasts.show("That letter has been deleted.", kind: :warning)
  }

  offer_undo(done, before)
}

// Only the latest change can be undone, so a new one takes the last one's offer away.
action offer_undo(done: Text, before: Log) {
  restart if running

  if await toasts.show_with_button(done, "Undo") { @example = before }
}

pub fn confirm(id: Int) {
  today = clock.today
  change("Noted that it got there.", it => it.confirm(id, today))
}

pub fn give_up(id: Int) { change("Given up as lost.", it => it.give_up(id)) }

pub fn look_again(id: Int) { change("Watching for word of it.", it => it.look_again(id)) }

pub fn remove(id: Int) { change("Letter deleted.", it => it.remove(id)) }

pub fn set_settled(id: QuestionId, is_settled: Bool) {
  done = if is_settled { "Question settled." } else { "Question reopened." }
  change(done, it => it.set_settled(id, is_settled))
}
