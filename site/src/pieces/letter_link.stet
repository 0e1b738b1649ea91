// A link that picks out a letter, and takes the reader to it.
import ../letter { Letter }
import ../selection
import ../words

// Unless it's given other words, it shows the letter's name.
pub view LetterLink(letter: Letter, children: view() = view() { {words.name(letter)} }, ...button) {
  <button class="link" on.click={selection.show(letter.id)} ...>children()</button>
}
