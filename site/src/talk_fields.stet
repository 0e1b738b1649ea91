// The parts of a record's form that speak of letters.
import icons { Icon }
import ./letter { Letter }
import ./pieces/badges { ReturnBadge }
import ./pieces/question_tick { QuestionTick }
import ./state
import ./talk_draft { TalkDraft, questions_listed }
import ./thread { Thread }
import ./words

pub view MarkFields(edit draft: TalkDraft) {
  live letters = @draft.letters_offered(state.report).map(trip => state.as_logged(trip.letter))
  live unmarked = @letters.filter(letter => @draft.find_mark(letter.id) is none)

  fn mark_the_rest() {
    for letter in copy @unmarked { @draft.toggle_mark(letter, true) }
    Window.focus("marks")
  }

  if not @letters.is_empty() {
    <fieldset id="marks" tabindex="-1">
      <legend>"Had your letters come?"</legend>
      <button type="button" disabled={@unmarked.is_empty()} on.click={mark_the_rest()}>
        <Icon name={icons.check_check}/>"All the unmarked ones had come"
      </button>
      for letter in @letters { <MarkRow draft={edit @draft} letter={letter}/> }
    </fieldset>
  }
}

// The arrival date stays behind a link until it's wanted, to keep a long list short.
view MarkRow(edit draft: TalkDraft, letter: Letter) {
  var is_dating = @draft.marks.any(mark => mark.letter.id == letter.id and mark.arrived is not none)
  live has_come = @draft.find_mark(letter.id).map(at => @draft.marks[at].has_come)

  fn ask_for_date() {
    @is_dating = true
    Window.focus("arrival-{letter.id}")
  }

  <div class="mark">
    <div class="name">
      <strong>{words.date(letter.written)}</strong>
      if @has_come == true and not @is_dating and letter.arrival is not :dated(_) {
        <button
          type="button"
          class="link"
          aria-label="Add the day {words.name(letter)} came"
          on.click={ask_for_date()}
        >
          "Add the day"
        </button>
      }
      if not letter.about.is_empty() { <small>{letter.about}</small> }
      <ReturnBadge letter={letter}/>
    </div>
    for choice in [true, false] {
      label = if choice { "Had come" } else { "Hadn’t come" }
      <button
        type="button"
        class="choice"
        class.no={not choice}
        aria-label="{label}: {words.name(letter)}"
        aria-pressed={@has_come == choice}
        on.click={@draft.toggle_mark(letter, choice)}
      >
        {label}
      </button>
    }
    if @is_dating and @has_come == true and @draft.find_mark(letter.id) is some(at) {
      <label class="aside">
        "The day {words.name(letter)} came"
        <input id="arrival-{letter.id}" type="date" value={edit @draft.marks[at].arrived}/>
      </label>
    }
    if letter.arrival is :dated(day) {
      <p class="why">
        "It has the arrival date {words.date(day)}. To clear that, edit the letter."
      </p>
    }
  </div>
}

pub view TickFields(edit draft: TalkDraft) {
  // A list takes a while to work out, so this follows the date, and not each key in the form.
  live date = @draft.date
  live listed = questions_listed(state.report, state.visit_list, @date)
  live threads = @draft.questions_offered(state.report, @listed)

  if not @threads.is_empty() {
    <fieldset id="ticks" class="answers" tabindex="-1">
      <legend>"Questions you settled"</legend>
      for thread in @threads { <TickRow draft={edit @draft} thread={thread}/> }
    </fieldset>
  }
}

view TickRow(edit draft: TalkDraft, thread: Thread) {
  live asker = if thread.asked_in.direction == :outward { "You" } else { copy state.log.name }

  <QuestionTick
    class="tick"
    thread={thread}
    lead="{@asker} asked"
    is_ticked={@draft.find_tick(thread.id) is not none}
    on.tick={@draft.set_ticked(state.as_logged(thread.asked_in), thread.id.number, value)}
  />
  if @draft.find_tick(thread.id) is some(at) {
    <input
      class="answer"
      aria-label="The answer to: {thread.text}"
      placeholder="The answer (if you like)"
      value={edit @draft.ticks[at].answer}
    />
  }
}

pub view ToldFields(edit draft: TalkDraft) {
  fn add() {
    @draft.add_told()
    Window.focus("told-{@draft.told.size}")
  }

  <fieldset class="questions" tabindex="-1">
    <legend>"Dates of letters that {state.log.name} has written"</legend>
    for i, field in @draft.told {
      <div class="question">
        <input
          id="told-{i + 1}"
          type="date"
          aria-label="Date of letter {i + 1}"
          value={edit @draft.told[i].written}
        />
        <button
          type="button"
          class="icon ghost"
          aria-label="Remove letter {i + 1}"
          on.click={@draft.told.retain(it => it.number != field.number)}
        >
          <Icon name={icons.x}/>
        </button>
      </div>
    }
    <button type="button" class="link" on.click={add()}>"Add a date"</button>
  </fieldset>
}
