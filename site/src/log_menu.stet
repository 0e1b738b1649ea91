// The menu of things that concern the whole log: its name, its backups, and starting over.
import browser
import icons { Icon }
import uploads
import widgets/dialog
import widgets/menus { Menu, MenuItem }
import widgets/toasts
import ./calendar { to_date }
import ./clock
import ./log { Log }
import ./pieces/name_dialog { NameDialog }
import ./selection
import ./state

pub view LogMenu() {
  var is_naming = false
  var is_opening = false

  <Menu aria-label="More" class="icon">
    view label() { <Icon name={icons.ellipsis}/> }
    <MenuItem disabled={state.is_example} on.click={@is_naming = true}>"Change the name"</MenuItem>
    <MenuItem on.click={save_backup()}>"Save a backup"</MenuItem>
    <MenuItem on.click={@is_opening = true}>"Open a backup"</MenuItem>
    <MenuItem disabled={state.is_example} on.click={erase()}>"Erase the log"</MenuItem>
  </Menu>
  if @is_naming { <NameDialog on.close={@is_naming = false}/> }
  if @is_opening { <BackupDialog on.close={@is_opening = false}/> }
}

view BackupDialog(on.close) {
  fn open(files: [File]) {
    open_backup(files.first() else return)
    on.close()
  }

  <dialog.Dialog aria-label="Open a backup" on.close={on.close()}>
    <h2>"Open a backup"</h2>
    <uploads.DropZone class="empty" on.files={open(value)}>
      <p>"Drop a file that was saved from this page, on this device or another."</p>
      <uploads.FileButton accept=".json" multiple={false} on.files={open(value)}>
        "Choose a file"
      </uploads.FileButton>
    </uploads.DropZone>
    <footer><button on.click={on.close()}>"Cancel"</button></footer>
  </dialog.Dialog>
}

fn save_backup() {
  Files.download(File([state.backup_text()], "letters-{to_date(clock.today)}.json"))
}

action open_backup(file: File) {
  skip if running

  text = (await Files.read_text(file)) else ""
  backup = Log.from_backup(text) else return toasts.show(
    "That isn’t a backup from this page, so nothing has changed.",
    kind: :error,
  )

  detail = "It has {letters_in(backup)}, and replaces the {letters_in(state.log)} here."
  if state.is_example
      or await dialog.confirm(
        "Open this backup?",
        detail: detail,
        accept: "Replace",
        is_destructive: true,
      ) {
    selection.clear()
    state.replace_log(backup)
    toasts.show("Opened a backup of {letters_in(backup)}.")
  }
}

action erase() {
  skip if running

  detail = "Only a backup can bring back its {letters_in(state.log)}."
  if await dialog.confirm("Erase the log?", detail: detail, accept: "Erase", is_destructive: true) {
    selection.clear()
    state.replace_log(Log(state.log.name))
  }
}

fn letters_in(log: Log) -> Text { log.letters.size.with_noun("letter", "letters") }
