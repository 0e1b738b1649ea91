// The form for logging a letter, or correcting one.
import icons { Icon }
import time { Date }
import ./calendar { to_date }
import ./clash { Clash }
import ./clock
import ./draft { Draft }
import ./form_dialog { FormDialog }
import ./letter { Letter, Question }
import ./log { NoSuchLetter }
import ./mention_fields { AnswerFields, MentionFields }
import ./refusal { Refusal }
import ./refusal_words { explain }
import ./selection
import ./state
import ./words

var opened: Draft? = none

pub fn open(draft: Draft) { @opened = draft }

// Opens an awaited letter, to fill in what it says now that it has come.
pub fn receive(letter: Letter) {
  draft = Draft.of(state.as_logged(letter), state.log)
  open(Draft { ..draft, arrived: to_date(clock.today), is_in_hand: true })
}

// A draft refers to letters by id, so one from the example mustn't reach the family's own log.
task close_with_example {
  restart on state.is_example

  @opened = none
}

pub view Editor() {
  if @opened is some(initial) {
    <LetterForm initial={initial} on.close={@opened = none}/>
  }
}

view LetterForm(initial: Draft, on.close) {
  var draft = copy initial
  var problem: Text? = none

  fn save() {
    id = state.save_draft(@draft) catch refusal {
      @problem = match refusal {
        NoSuchLetter(_) => "This letter has been deleted since you opened it."
        Refusal(reason) => explain(reason, :letter)
        Clash(clash) => words.contradiction(clash)
      }

      if refusal is Refusal(:mention_not_chosen) { Window.scroll_into_view("mentions") }
      return
    }

    on.close()
    selection.show(id)
  }

  <FormDialog
    heading={heading(initial)}
    ink={initial.direction.name}
    save_label="Save letter"
    has_typing={@draft.has_typing_since(initial)}
    problem={@problem}
    on.save={save()}
    on.close={on.close()}
  >
    <DateFields draft={edit @draft}/>
    if initial.direction == :outward { <ReturnFields draft={edit @draft}/> }
    <label>
      "What it’s about"
      <input maxlength="120" placeholder="A few words to know it by" value={edit @draft.about}/>
    </label>
    <QuestionFields draft={edit @draft}/>
    <AnswerFields draft={edit @draft}/>
    <MentionFields draft={edit @draft}/>
  </FormDialog>
}

fn heading(draft: Draft) -> Text {
  "A letter {if draft.direction == :outward { "to" } else { "from" }} {state.log.name}"
}

view DateFields(edit draft: Draft) {
  live today = "{to_date(clock.today)}"

  <div class="pair">
    <label>
      "Written on"
      <input type="date" autofocus max={@today} value={edit @draft.written}/>
    </label>
    <label>
      "Arrived on (if you know)"
      <input type="date" max={@today} value={edit @draft.arrived}/>
    </label>
  </div>

  // The arrival starts out as today, which is easy to leave by mistake when logging an old letter.
  if @draft.written is some(written) and @draft.arrived is some(arrived) and written <= arrived {
    <p class="why transit">
      "That’s {words.days(time.days_between(written, arrived))} in the mail."
    </p>
  }
  if @draft.letter_to_fill_in(state.log) is not none {
    <p class="alert success">"This is a letter that you’ve been waiting for."</p>
  }
  if @draft.letter_to_join(state.log) is some(twin) {
    <p class="alert success" role="status">
      "{words.title(twin)} is already in the log. Saving will join the two into one letter."
    </p>
  }
}

// Few letters come back, so these stay behind a link until they're wanted.
view ReturnFields(edit draft: Draft) {
  var is_wanted = @draft.came_back is not none

  fn ask_for_date() {
    @is_wanted = true
    Window.focus("came-back")
  }

  fn set_date(date: Date?) {
    @draft.came_back = date
    if date is none { @draft.return_reason = "" }
  }

  if @is_wanted {
    <div class="pair">
      <label>
        "Came back on"
        // A date that's half retyped doesn't run on.input, so correcting one keeps its reason.
        <input
          id="came-back"
          type="date"
          max="{to_date(clock.today)}"
          value={@draft.came_back}
          on.input={set_date(value)}
        />
      </label>
      <label>
        "The reason (if you like)"
        <input disabled={@draft.came_back is none} value={edit @draft.return_reason}/>
      </label>
    </div>
  } else {
    <button type="button" class="link came-back" on.click={ask_for_date()}>"It came back"</button>
  }
}

view QuestionFields(edit draft: Draft) {
  fn add() {
    number = @draft.next_number
    @draft.add_question()
    Window.focus("question-{number}")
  }

  <fieldset class="questions" tabindex="-1">
    <legend>"Questions it asks"</legend>
    for i, question in @draft.questions {
      <div class="question">
        <input
          id="question-{question.number}"
          aria-label="Question {i + 1}"
          maxlength="200"
          value={edit @draft.questions[i].text}
        />
        <button
          type="button"
          class="icon ghost"
          aria-label="Remove question {i + 1}"
          on.click={@draft.questions.retain(it => it.number != question.number)}
        >
          <Icon name={icons.x}/>
        </button>
        if @draft.typed_over(question, state.log) is some(earlier) {
          <SameOrNew draft={edit @draft} question={question} earlier={earlier}/>
        }
      </div>
    }
    <button type="button" class="link" on.click={add()}>"Add a question"</button>
  </fieldset>
}

view SameOrNew(edit draft: Draft, question: Question, earlier: Question) {
  live fate = if earlier.is_settled { "settled" } else { "answered" }

  <fieldset class="same-or-new">
    <legend>"This was “{earlier.text}”, which has been {@fate}."</legend>
    for is_same in [true, false] {
      <label>
        <input
          type="radio"
          name="same-or-new-{question.number}"
          checked={@draft.is_same_question(question) == is_same}
          on.change={@draft.set_same_question(question, is_same)}
        />
        if is_same { "It’s the same question" } else { "It’s a new question" }
      </label>
    }
  </fieldset>
}
