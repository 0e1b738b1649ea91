// Asks for the relative's name, to start a log or to rename one.
import unicode
import widgets/dialog
import ../selection
import ../state

pub view NameDialog(on.close) {
  var name = if state.is_example { "" } else { copy state.log.name }
  live trimmed = unicode.trim(@name)

  fn save() {
    if @trimmed.is_empty() { return }
    state.set_name(@trimmed)
    selection.clear()
    on.close()
  }

  <dialog.Dialog aria-label="Who are you writing to?" on.close={on.close()}>
    <form on.submit={save()}>
      <h2>"Who are you writing to?"</h2>
      <label>"Their first name" <input autofocus maxlength="30" value={edit @name}/></label>
      <footer>
        <button type="button" on.click={on.close()}>"Cancel"</button>
        <button class="primary" disabled={@trimmed.is_empty()}>"Save"</button>
      </footer>
    </form>
  </dialog.Dialog>
}
