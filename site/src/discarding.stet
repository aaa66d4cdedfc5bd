// Asking before what's been typed in a form is thrown away. A form is known by its id, and only
// the fields that have a name count.
import form_state
import router
import widgets/dialog

const question = "Discard your changes?"

// This only asks if the form is showing, and one of its fields has been changed.
pub fn may_discard(form: Str, detail: Str = "They haven't been saved.") -> Bool {
  if not form_state.is_dirty(form) { return true }
  await dialog.confirm(
    question,
    detail: detail,
    accept: "Discard",
    decline: "Go back",
    is_destructive: true,
  )
}

// Has the browser ask before the page is reloaded or closed.
pub view ReloadGuard(form: Str) {
  task ask_first {
    run while form_state.is_dirty(form)
    await router.ask_before_leaving(question)
  }
}
