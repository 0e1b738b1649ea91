// The button for saying that a letter has arrived.
import ../editor
import ../letter { Letter }
import ../state

// One of theirs has to be read before it can count as a reply, so it goes by way of the form. If
// one that came back got there after all, the family clears its return.
pub view ArrivedButton(letter: Letter) {
  if letter.direction == :homeward {
    <button class="small" on.click={editor.receive(letter)}>"It has come"</button>
  } else if letter.came_back is none {
    <button class="small" on.click={state.confirm(letter.id)}>"It got there"</button>
  }
}
