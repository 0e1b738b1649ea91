// The frame of a long form, which doesn't let go of what's been typed without asking.
import router
import widgets/dialog
import ./pieces/unsaved_warning { UnsavedWarning }
import ./state

pub view FormDialog(
  heading: Str,
  ink: Literal,
  save_label: Str,
  has_typing: Bool,
  problem: Text?,
  children: view(),
  on.save,
  on.close,
) {
  // On a phone the offer would lie over the buttons, and take a tap that's meant for them.
  task withdraw_undo { state.withdraw_undo() }

  task guard_typing {
    run while has_typing

    await router.ask_before_leaving("Discard what you’ve entered?")
  }

  action leave() {
    skip if running

    if not has_typing
        or await dialog.confirm(
          "Discard what you’ve entered?",
          accept: "Discard",
          decline: "Keep writing",
        ) {
      await on.close()
    }
  }

  <dialog.AlertDialog
    class="form-dialog {ink}"
    role="dialog"
    aria-label={heading}
    on.close={leave()}
  >
    <form on.submit={on.save()}>
      <h2>{heading}</h2>
      children()
      if state.is_example {
        <p class="why">"This goes in the example, and won’t be saved."</p>
      }
      <footer>
        <UnsavedWarning/>
        if problem is some(message) { <p class="alert danger" role="alert">{message}</p> }
        <button type="button" on.click={leave()}>"Cancel"</button>
        <button class="primary">{save_label}</button>
      </footer>
    </form>
  </dialog.AlertDialog>
}
