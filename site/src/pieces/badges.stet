// The short notes that go beside a letter or a question.
import ../letter { Letter }
import ../thread { Thread }
import ../words

pub view ReturnBadge(letter: Letter) {
  if words.return_note(letter) is some(note) {
    " "
    <span class="badge danger">{note}</span>
  }
}

pub view StandingBadge(thread: Thread) {
  match thread.standing {
    :answered(_) => <span class="badge success">"Answered"</span>
    :settled => <span class="badge success">"Settled"</span>
    :overlooked(_) => <span class="badge warning">"Overlooked"</span>
    :undelivered => <span class="badge danger">"May be lost"</span>
    :crossed(_) => <span class="badge primary">"Crossed"</span>
    :waiting => <span class="badge">"Waiting"</span>
  }
}
