// Getting from the example to a log of one's own.
import unicode
import widgets/dialog
import ./selection
import ./state

pub view Notices() {
  var is_naming = false

  <UnsavedWarning/>
  if state.is_unreadable {
    <p class="alert danger" role="alert">
      "The log that was saved here can’t be read. Save a backup of it from the menu before you go on, in case it can be mended. If you have an older backup, you can then open that."
    </p>
  }
  if state.is_example {
    <aside class="welcome">
      <p>
        <strong>"This is an example family."</strong>
        " Try anything you like, since none of it is saved. Your own log stays in this browser, and is sent nowhere."
      </p>
      <button class="start" on.click={@is_naming = true}>"Start your own log"</button>
    </aside>
  }
  if @is_naming { <NameDialog on.close={@is_naming = false}/> }
}

pub view UnsavedWarning() {
  if state.has_save_failed {
    <p class="alert danger" role="alert">
      "This browser couldn’t save your last change. Save a backup before you close the page."
    </p>
  }
}

pub view NameDialog(on.close) {
  var name = if state.is_example { "" } else { copy state.log.name }
  live trimmed = unicode.trim(@name)

  fn save() {
    if @trimmed.is_empty() { return }
    state.set_name(@trimmed)
    selection.clear()
    on.close()
  }

  <dialog.Dialog aria-label="Who are you writing to?" on.close={on.close()}>
    <form on.submit={save()}>
      <h2>"Who are you writing to?"</h2>
      <label>"Their first name" <input autofocus maxlength="30" value={edit @name}/></label>
      <footer>
        <button type="button" on.click={on.close()}>"Cancel"</button>
        <button class="primary" disabled={@trimmed.is_empty()}>"Save"</button>
      </footer>
    </form>
  </dialog.Dialog>
}
