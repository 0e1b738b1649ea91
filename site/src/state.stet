// The log that's on show, what has been worked out from it, and the changes that the views make.
import json
import router
import storage
import widgets/toasts
import ./agenda { Agenda }
import ./calendar { Day }
import ./cards { DayOfMonth, Month, plan_cards }
import ./clock
import ./draft { Draft }
import ./example { example_log }
import ./letter { Letter, QuestionId }
import ./log { Log, NoSuchLetter }
import ./talk_draft { TalkDraft }

const not_saved = "This browser couldn’t save that change."

// The area :unsent outlasts a crash of the browser.
live store = storage.slot("log", Log(""), area: :unsent, shows_notice: false)

// This is shown until the family starts a log of its own. It can be changed, but isn't saved.
var example = example_log(clock.today)

pub live is_example = @store.found is none
pub live is_unreadable = @store.is_unreadable
pub live has_save_failed = @store.has_failed
pub live log = @store.found else @example
pub live report = @log.report(clock.today)
pub live talks = @log.talks.sorted_by(talk => talk.day)
pub live next_visit = agenda.next_visit(@log.visits, @log.talks, clock.today)
pub live visit_to_record = agenda.visit_to_record(@log.visits, @log.talks, clock.today)
pub live visit_list = Agenda(@report, @next_visit)
pub live card_plans = plan_cards(@log.occasions, @report, clock.today)

// A letter from the report has what the records say of it too, which a form mustn't save in it.
pub fn as_logged(letter: Letter) -> Letter { @log.letter(letter.id) else letter }

// After a save has failed, this tab has the only copy of the change.
task guard_unsaved_log {
  run while @has_save_failed

  await router.ask_before_leaving("Leave without your last change?")
}

fn warn_if_unsaved() {
  if @has_save_failed { toasts.show(not_saved, kind: :error) }
}

// Makes a change to the newest saved log, says that it's been made, and offers to take it back.
fn change<R: Owned, E>(done: Str, make_change: pure fn(edit Log) -> R fails E) -> R fails E {
  (outcome, before, after) = apply(it => {
    earlier = copy it
    made = make_change(edit it)
    (made, earlier, copy it)
  })

  offer_undo(done, before, after)
  outcome
}

fn change_letter(done: Str, make_change: pure fn(edit Log) fails NoSuchLetter) {
  change(done, make_change) catch _ {
    toasts.show("That letter has been deleted in another tab.", kind: :warning)
  }
}

fn apply<R: Owned, E>(make_change: pure fn(edit Log) -> R fails E) -> R fails E {
  if @is_example { make_change(edit @example) } else { @store.change(it => make_change(edit it)) }
}

// Only the latest change can be undone, so a new one takes the last one's offer away.
action offer_undo(done: Text, before: Log, after: Log) {
  restart if running

  text = if @has_save_failed { not_saved } else { done }
  kind: toasts.Kind = if @has_save_failed { :error } else { :info }
  if not await toasts.show_with_button(text, "Undo", kind: kind) { return }
  is_undone = apply(it => {
    if it != after { return false }
    it.replace_with(before)
    true
  })

  if is_undone {
    warn_if_unsaved()
  } else {
    toasts.show("The log has changed in another tab since then.", kind: :warning)
  }
}

pub fn withdraw_undo() { offer_undo.stop() }

// A log that can't be read is given as it was saved, so that someone can mend it.
pub fn backup_text() -> Text {
  if @is_example and Storage.get(:unsent, "log") is some(saved) { return saved }
  json.encode(@log)
}

// Puts another log in place of whatever is saved.
pub fn replace_log(next: Log) {
  offer_undo.stop()
  var replaced = copy @store.value
  replaced.replace_with(next)
  @store.set(replaced)
  warn_if_unsaved()
}

// If another tab has started the family's log meanwhile, this only renames it.
pub fn set_name(name: Str) {
  offer_undo.stop()
  @store.change(it => it.name = name)
  warn_if_unsaved()
}

// Returns the letter's id.
pub fn save_draft(draft: Draft) -> Int {
  today = clock.today
  change("Letter saved.", it => draft.save(edit it, today))
}

// Returns the record's id.
pub fn save_talk(draft: TalkDraft) -> Int {
  today = clock.today
  change("Record saved.", it => draft.save(edit it, today))
}

pub fn remove_talk(id: Int) { change("Record deleted.", it => it.remove_talk(id)) }

pub fn confirm(id: Int) {
  today = clock.today
  change_letter("Noted that it got there.", it => it.confirm(id, today))
}

pub fn unconfirm(id: Int) {
  change_letter("Watching for word of it.", it => it.unconfirm(id))
}

pub fn give_up(id: Int) {
  today = clock.today
  done = if @log.letter(id)?.came_back is none {
    "Given up as lost."
  } else {
    "Taken off the list."
  }

  change_letter(done, it => it.give_up(id, today))
}

pub fn look_again(id: Int) {
  change_letter("Watching for word of it.", it => it.look_again(id))
}

pub fn remove(id: Int) { change_letter("Letter deleted.", it => it.remove(id)) }

pub fn set_settled(id: QuestionId, is_settled: Bool) {
  done = if is_settled { "Question settled." } else { "Question reopened." }
  change_letter(done, it => it.set_settled(id, is_settled))
}

pub fn plan_visit(day: Day?) {
  today = clock.today
  change(
    if day is none { "Visit called off." } else { "Visit planned." },
    it => it.plan_visit(day, today),
  )
}

pub fn add_occasion(name: Str, month: Month, day: DayOfMonth) {
  change("{name} added.", it => it.add_occasion(name, month, day))
}

pub fn remove_occasion(id: Int) { change("Occasion removed.", it => it.remove_occasion(id)) }
