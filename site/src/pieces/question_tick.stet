// A question with a box to tick, as both forms offer it.
import ../thread { Thread }
import ../words
import ./badges { ReturnBadge }

// `lead` goes before the day on which it was asked.
pub view QuestionTick(thread: Thread, lead: Str, is_ticked: Bool, on.tick: Bool, ...label) {
  <label ...>
    <input
      type="checkbox"
      aria-label={thread.text}
      aria-description={words.return_note(thread.asked_in)}
      checked={is_ticked}
      on.change={on.tick(checked)}
    />
    <span>
      "{thread.text} "
      <small>"{lead} {words.date(thread.asked_in.written)}"</small>
      <ReturnBadge letter={thread.asked_in}/>
    </span>
  </label>
}
