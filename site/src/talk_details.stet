// All that was said at the chosen visit or call.
import icons { Icon }
import ./pieces/answer { Answer }
import ./pieces/letter_link { LetterLink }
import ./selection
import ./state
import ./talk { Talk }
import ./talk_draft { TalkDraft }
import ./talk_editor
import ./words

pub view TalkDetails(talk: Talk) {
  live trips = state.report.trips.filter(trip => talk.refers_to(trip.letter.id))

  fn close() {
    Window.focus("talk-{talk.id}")
    selection.clear()
  }

  <article id="details" class="details together" tabindex="-1" on.keydown.escape={close()}>
    <div class="part">
      <h2>{words.talk_title(talk)}</h2>
      if not talk.note.is_empty() { <p class="quote note">{talk.note}</p> }
      <div class="row">
        <button class="small" on.click={talk_editor.open(TalkDraft.of(talk, state.log))}>
          "Edit"
        </button>
        <button class="small ghost" on.click={state.remove_talk(talk.id)}>"Delete"</button>
      </div>
    </div>
    <div class="part">
      <h3>"Questions settled"</h3>
      if talk.ticks.is_empty() { <p class="why">"None."</p> }
      for thread in state.report.threads.filter(it => talk.tick_for(it.id) is not none) {
        <div class="question">
          <p class="quote">{thread.text}</p>
          <Answer talk={talk} question={thread.id}/>
          <p class="why">"Asked in " <LetterLink letter={thread.asked_in}/></p>
        </div>
      }
    </div>
    <div class="part">
      <h3>"About the mail"</h3>
      if talk.marks.is_empty() and talk.told_of.is_empty() { <p class="why">"Nothing."</p> }
      for trip in @trips key trip.letter.id {
        said = words.said_of(talk, trip.letter.id) else continue
        <p class="said">"{said}: " <LetterLink letter={trip.letter}/></p>
      }
    </div>
    <button class="icon ghost close" aria-label="Close the record" on.click={close()}>
      <Icon name={icons.x}/>
    </button>
  </article>
}
