// The date of the next visit, and the list to take to it.
import icons { Icon }
import locale
import time { Date }
import ./calendar { from_date, to_date }
import ./clock
import ./letter { Letter }
import ./pieces/badges { StandingBadge }
import ./pieces/letter_link { LetterLink }
import ./state
import ./talk { is_visit_recorded }
import ./talk_draft { TalkDraft }
import ./talk_editor
import ./thread { Thread }
import ./words

live agenda = state.visit_list

pub view VisitPanel() {
  <section id="visit" class="sheet panel" tabindex="-1">
    <header>
      <h2><Icon name={icons.messages_square}/>"For the next visit"</h2>
      <button class="small ghost" disabled={@agenda.size() == 0} on.click={Window.print()}>
        <Icon name={icons.printer}/>"Print"
      </button>
    </header>
    if state.visit_to_record is some(day) {
      <button class="small unrecorded" on.click={talk_editor.open(TalkDraft(day))}>
        "Record the visit of {words.date(day)}"
      </button>
    }
    <VisitDate/>
    if @agenda.size() == 0 {
      <p class="muted">"The letters have left nothing hanging."</p>
    }
    <Questions id="ask" title="Ask {state.log.name}" threads={@agenda.to_ask}/>
    <Questions id="answer" title="Answer {state.log.name}" threads={@agenda.to_answer}/>
    if @agenda.to_check.size + @agenda.to_tell.size > 0 {
      <h3 class="group">"About the mail"</h3>
      <ul id="mail" class="entries">
        for trip in @agenda.to_check key trip.letter.id {
          (lead, tail) = words_around(trip.letter)
          <Errand letter={trip.letter} lead={lead} tail={tail}/>
        }
        for trip in @agenda.to_tell key trip.letter.id {
          <Errand
            letter={trip.letter}
            lead="Share the news from "
            tail=", which probably won’t be there yet."
          />
        }
      </ul>
    }
  </section>
}

// What to say of a letter that's missing or came back, before and after its name.
fn words_around(letter: Letter) -> (Text, Text) {
  if letter.came_back is some(back) {
    ("Tell {state.log.name} that ", " came back.{words.reason_for(back)}")
  } else if letter.direction == :outward {
    ("Ask whether ", " came.")
  } else {
    ("Ask what was in ", ", which hasn’t come.")
  }
}

view VisitDate() {
  var is_changing = false

  if state.next_visit is some(day) and not @is_changing {
    <p class="when">
      <strong>{locale.date(to_date(day), :full)}</strong>
      <span>{words.from_now(day)}</span>
      <button class="link" aria-label="Change the visit’s date" on.click={@is_changing = true}>
        "Change"
      </button>
    </p>
  } else {
    <VisitForm on.done={@is_changing = false}/>
  }
}

view VisitForm(on.done) {
  var date: Date? = state.next_visit.map(day => to_date(day))
  var problem: Text? = none

  fn save() {
    if @date is some(entered) and from_date(entered) is some(day) and day >= clock.today {
      if is_visit_recorded(state.talks, day) {
        @problem = "That day’s visit has been recorded. Choose a day to come."
        return
      }

      state.plan_visit(day)
      on.done()
    } else {
      @problem = "Choose today, or a day to come."
    }
  }

  fn call_off() {
    state.plan_visit(none)
    (@date, @problem) = (none, none)
    on.done()
  }

  <form class="inline-form" novalidate on.submit={save()}>
    <label>
      "Date of the visit"
      <input
        type="date"
        autofocus={state.next_visit is not none}
        min="{to_date(clock.today)}"
        value={edit @date}
      />
    </label>
    <button>"Set the date"</button>
    if state.next_visit is not none {
      <button type="button" class="ghost" on.click={call_off()}>"No visit planned"</button>
    }
    if @problem is some(message) {
      <p class="danger" role="alert">{message}</p>
    }
  </form>
}

view Questions(id: HtmlName, title: Str, threads: List<Thread>) {
  if not threads.is_empty() {
    <h3 class="group">{title}</h3>
    <ul id={id} class="entries">
      for thread in threads { <Topic thread={thread}/> }
    </ul>
  }
}

view Topic(thread: Thread) {
  <li class="topic {thread.asked_in.direction.name}">
    <div>
      <p class="quote">{thread.text}</p>
      <p class="why">
        if thread.is_open() {
          <StandingBadge thread={thread}/>
        } else if thread.asked_in.direction == :outward {
          <span class="badge">"Not here yet"</span>
        } else {
          <span class="badge">"Not there yet"</span>
        }
        " "
        <span class="asked">
          "Asked "
          <LetterLink letter={thread.asked_in} aria-label="Show {words.name(thread.asked_in)}">
            {words.date(thread.asked_in.written)}
          </LetterLink>
          "."
        </span>
        " {words.standing(thread)}"
      </p>
    </div>
    <button
      class="small"
      aria-label="Mark settled: {thread.text}"
      on.click={state.set_settled(thread.id, true)}
    >
      "Mark settled"
    </button>
  </li>
}

view Errand(letter: Letter, lead: Str, tail: Str) {
  <li class={letter.direction.name}>
    <p>{lead}<LetterLink letter={letter} aria-label="Show {words.name(letter)}"/>{tail}</p>
    if not letter.about.is_empty() { <p class="why">{letter.about}</p> }
  </li>
}
