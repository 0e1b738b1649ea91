// The parts of the letter form that tie it to other letters.
import locale
import text_search
import widgets/combobox { MultiSelect, Option }
import ./calendar { to_date }
import ./clock
import ./draft { Draft }
import ./letter { Letter }
import ./pieces/question_tick { QuestionTick }
import ./state
import ./thread { Thread }
import ./words

const most_offered = 30

pub view MentionFields(edit draft: Draft) {
  live chosen = @draft.mentions.filter(it => is_in_log(it.letter)).map(it => option_for(it.letter))
  live offered = matching(@draft)

  <div class="mentions">
    <label for="mentions">"Letters it mentions"</label>
    <MultiSelect
      id="mentions"
      placeholder="Choose, or search"
      chosen={@chosen}
      options={@offered}
      no_options="No matches. Write a date like “{words.date(clock.today)}”."
      on.search={@draft.search = value}
      on.change={@draft.set_mentions(value.filter_map(option => letter_for(option)))}
    />
  </div>
  if @draft.direction == :homeward {
    for i, mention in @draft.mentions key mention.letter.id {
      letter = mention.letter
      if is_in_log(letter) and letter.direction == :outward and letter.arrival is not :dated(_) {
        <label class="aside">
          "If it says when {words.name(letter)} arrived"
          <input type="date" value={edit @draft.mentions[i].arrived}/>
        </label>
      }
    }
    <label class="aside">
      "If it speaks of an earlier letter from {state.log.name}, that one’s date"
      <input type="date" value={edit @draft.told_of}/>
    </label>
  }
}

pub view AnswerFields(edit draft: Draft) {
  live threads = state.report.threads.filter(thread => {
    @draft.answers.has(thread.id) or can_answer(@draft, thread)
  })

  if not @threads.is_empty() {
    <fieldset class="answers">
      <legend>"Questions it answers"</legend>
      for thread in @threads {
        <QuestionTick
          thread={thread}
          lead="Asked"
          is_ticked={@draft.answers.has(thread.id)}
          on.tick={@draft.set_answered(state.as_logged(thread.asked_in), thread.id.number, value)}
        />
      }
    </fieldset>
  }
}

fn option_for(letter: Letter) -> Option {
  note = if letter.came_back is none { "" } else { " (came back)" }
  Option { value: "{letter.id}", label: "{words.summary(letter)}{note}" }
}

fn letter_for(option: Option) -> Letter? { state.log.letter(try option.value.to_int()) }

fn is_in_log(letter: Letter) -> Bool { state.log.letter(letter.id) is not none }

// The newest come first.
fn matching(draft: Draft) -> List<Option> {
  searches = [
    copy draft.search,
    draft.search.words().list().map(word => shorten_month(word)).join(" "),
  ]
  var options = List<Option>()
  for trip in reverse state.report.trips {
    if options.size == most_offered { break }
    if not can_mention(draft, trip.letter) { continue }
    option = option_for(trip.letter)
    if searches.any(search => text_search.contains(option.label, search)) { options.push(option) }
  }

  options
}

// Letters are named with the short month. Part of the full one counts too, or a letter would drop
// out of the list while that's being typed.
fn shorten_month(word: Str) -> Text {
  typed = text_search.fold(word)
  for month in 1..=12 {
    short = locale.month_name(month, short: true)
    if word.size > short.size and text_search.fold(locale.month_name(month)).starts_with(typed) {
      return short
    }
  }

  word
}

fn can_mention(draft: Draft, letter: Letter) -> Bool {
  is_later = draft.written is some(date) and to_date(letter.written) > date
  letter.direction != draft.direction and not letter.is_awaited() and not is_later
}

// A closed question is offered only if its letter is mentioned, since an answer may be repeated.
fn can_answer(draft: Draft, thread: Thread) -> Bool {
  can_mention(draft, thread.asked_in) and (thread.is_open() or draft.does_mention(thread.id.letter))
}
