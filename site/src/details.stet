// All that's known of the chosen letter.
import icons { Icon }
import ./draft { Draft }
import ./editor
import ./letter { Letter }
import ./pieces/answer { Answer }
import ./pieces/arrived_button { ArrivedButton }
import ./pieces/badges { StandingBadge }
import ./pieces/letter_link { LetterLink }
import ./selection
import ./state
import ./thread { Thread }
import ./trip { Trip }
import ./words

pub view Details(trip: Trip) {
  live letter = trip.letter
  live threads = state.report.threads.filter(thread => thread.id.letter == @letter.id)
  live answered = state.report.threads.filter(thread => @letter.answers.has(thread.id))

  fn close() {
    Window.focus("letter-{@letter.id}")
    selection.clear()
  }

  <article
    id="details"
    class="details {@letter.direction.name}"
    tabindex="-1"
    on.keydown.escape={close()}
  >
    <div class="part">
      <h2>{words.title(@letter)}</h2>
      if not @letter.about.is_empty() { <p class="quote">{@letter.about}</p> }
      <Progress trip={trip}/>
      <Actions trip={trip}/>
    </div>
    <div class="part">
      <h3>"It asks"</h3>
      if @threads.is_empty() { <p class="why">"No questions."</p> }
      for thread in @threads { <QuestionRow thread={thread}/> }
      if not @answered.is_empty() { <h3>"It answers"</h3> }
      for thread in @answered { <p class="quote answered">{thread.text}</p> }
    </div>
    <Connections letter={@letter}/>
    <button class="icon ghost close" aria-label="Close the letter" on.click={close()}>
      <Icon name={icons.x}/>
    </button>
  </article>
}

view Progress(trip: Trip) {
  <p class="progress">{words.progress_in_full(trip)}</p>
  if trip.status is :missing(doubt) {
    <p class="why">{words.doubt(trip.letter, doubt)}</p>
  } else if trip.status is :came_back(_) and trip.is_acknowledged {
    <p class="why">"There’s also word that it got there, so it isn’t listed as missing."</p>
  }
}

view Actions(trip: Trip) {
  live id = trip.letter.id
  live logged = state.as_logged(trip.letter)

  <div class="row">
    if not trip.is_acknowledged { <ArrivedButton letter={trip.letter}/> }
    if @logged.direction == :outward and @logged.arrival is :confirmed(_) {
      <button class="small" on.click={state.unconfirm(@id)}>"Not sure it got there"</button>
    }

    // The missing list has this button for the others.
    if trip.is_looked_for() and not trip.is_on_missing_list() {
      <button class="small" on.click={state.give_up(@id)}>"Stop looking"</button>
    } else if trip.is_given_up() {
      <button class="small" on.click={state.look_again(@id)}>"Keep looking"</button>
    }
    <button class="small" on.click={editor.open(Draft.of(@logged, state.log))}>"Edit"</button>
    <button class="small ghost" on.click={state.remove(@id)}>"Delete"</button>
  </div>
}

view QuestionRow(thread: Thread) {
  <div class="question">
    <p class="quote">{thread.text}</p>
    <p class="why"><StandingBadge thread={thread}/>" {words.standing(thread)}"</p>
    if thread.standing is :settled {
      for talk in state.log.talks_settling(thread.id) { <Answer talk={talk} question={thread.id}/> }
      <button class="link" on.click={state.set_settled(thread.id, false)}>"Reopen"</button>
    }
  </div>
}

view Connections(letter: Letter) {
  live links = links_of(letter)
  live talks = state.talks.filter(talk => talk.refers_to(letter.id))

  <div class="part">
    <h3>"Other letters"</h3>
    if @links.is_empty() { <p class="why">"None is tied to this one."</p> }
    for i, link in @links key i {
      <p class="connection">
        "{link.0} "
        <LetterLink letter={link.1}/>
      </p>
    }
    if not @talks.is_empty() { <h3>"Visits and calls"</h3> }
    for talk in @talks {
      <p class="said">
        "{words.said_of(talk, letter.id) else "Talked over"}: "
        <button class="link" on.click={selection.show_talk(talk.id)}>
          "the {words.talk_name(talk)}"
        </button>
      </p>
    }
  </div>
}

fn links_of(letter: Letter) -> List<(Text, Letter)> {
  var links = List<(Text, Letter)>()
  for trip in state.report.trips {
    if letter.mentions.has(trip.letter.id) { links.push(("Mentions", trip.letter)) }
    if trip.letter.mentions.has(letter.id) { links.push(("Mentioned in", trip.letter)) }
  }

  for crossing in state.report.crossings_of(letter.id) {
    verb = if crossing.is_certain { "Crossed" } else { "Probably crossed" }
    links.push((verb, crossing.other_than(letter.id)))
  }

  links
}
