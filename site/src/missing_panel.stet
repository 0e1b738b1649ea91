// The letters that may have gone missing.
import icons { Icon }
import ./pieces/arrived_button { ArrivedButton }
import ./pieces/letter_link { LetterLink }
import ./state
import ./trip { Trip }
import ./words

pub view MissingPanel() {
  <section id="missing" class="sheet panel" tabindex="-1">
    <h2><Icon name={icons.mail_search}/>"May have gone missing"</h2>
    if state.report.missing.is_empty() { <p class="muted">"Nothing seems to be missing."</p> }
    <ul class="entries">
      for trip in state.report.missing key trip.letter.id {
        letter = trip.letter
        <li class={letter.direction.name}>
          <h3><LetterLink letter={letter}>{words.title(letter)}</LetterLink></h3>
          if not letter.about.is_empty() { <p class="quote">{letter.about}</p> }
          <p class="why">{why_listed(trip)}</p>
          <div class="row">
            <ArrivedButton letter={letter}/>
            <button class="small ghost" on.click={state.give_up(letter.id)}>"Stop looking"</button>
          </div>
        </li>
      }
    </ul>
  </section>
}

fn why_listed(trip: Trip) -> Text {
  :missing(doubt) = trip.status else return words.progress_in_full(trip)
  words.doubt(trip.letter, doubt)
}
