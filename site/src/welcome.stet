// Getting from the example to a log of one's own.
import ./pieces/name_dialog { NameDialog }
import ./pieces/unsaved_warning { UnsavedWarning }
import ./state

pub view Notices() {
  var is_naming = false

  <UnsavedWarning/>
  if state.is_unreadable {
    <p class="alert danger" role="alert">
      "The log that was saved here can’t be read. Save a backup of it from the menu before you go on, in case it can be mended. If you have an older backup, you can then open that."
    </p>
  }
  if state.is_example {
    <aside class="welcome">
      <p>
        <strong>"This is an example family."</strong>
        " Try anything you like, since none of it is saved. Your own log stays in this browser, and is sent nowhere."
      </p>
      <button class="start" on.click={@is_naming = true}>"Start your own log"</button>
    </aside>
  }
  if @is_naming { <NameDialog on.close={@is_naming = false}/> }
}
