// The warning that the last change is only in this tab.
import ../state

pub view UnsavedWarning() {
  if state.has_save_failed {
    <p class="alert danger" role="alert">
      "This browser couldn’t save your last change. Save a backup before you close the page."
    </p>
  }
}
