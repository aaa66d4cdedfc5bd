// What the dialogs that have a form to save all share: the frame, and the ways to refuse a save.
import time
import widgets/dialog
import ../catching_up { catch_up }
import ../discarding { ReloadGuard, may_discard }
import ../rules/policy { Day, day_of }
import ../selection
import ../wording

// Why a form wasn't saved. Its dialog stays open and says so, with all that was typed.
pub type Problem { message: Text }

pub fn Problem.new(message: Str) -> Problem { Problem { message } }

// These dialogs are modal, so only one is ever open.
const form_id = "dialog-form"

// The children are the fields. Cancel closes it at once, and any other way out asks first if one of
// them has been changed.
pub view FormDialog(
  title: Str,
  problem: Problem?,
  subtitle: Text? = none,
  ignores_clicks_outside: Bool = false,
  children: view(),
  on.save,
  on.close,
  ...form,
) {
  action dismiss() {
    skip if running

    if await may_discard(form_id) { await on.close() }
  }

  <Modal ignores_clicks_outside={ignores_clicks_outside} on.close={dismiss()}>
    <form id={form_id} on.submit={on.save()} ...>
      <ReloadGuard form={form_id}/>
      if subtitle is some(words) {
        <hgroup><h2 id="dialog-title">{title}</h2><p>{words}</p></hgroup>
      } else {
        <h2 id="dialog-title">{title}</h2>
      }
      children()
      if problem is some(it) { <p class="danger" role="alert">{it.message}</p> }
      <footer>
        <button type="button" on.click={on.close()}>"Cancel"</button>
        <button class="primary">"Save"</button>
      </footer>
    </form>
  </Modal>
}

view Modal(ignores_clicks_outside: Bool, children: view(), on.close) {
  if ignores_clicks_outside {
    <dialog.AlertDialog aria-labelledby="dialog-title" on.close={on.close()}>
      children()
    </dialog.AlertDialog>
  } else {
    <dialog.Dialog aria-labelledby="dialog-title" on.close={on.close()}>children()</dialog.Dialog>
  }
}

pub fn typed_day(date: time.Date?) -> Day {
  chosen = date else fail Problem("Choose a date.")
  day_of(chosen) else fail Problem("Check the year.")
}

// A dialog stays open while another tab changes the chosen green behind it.
pub helper watch_on_green() {
  var seen = copy selection.green

  // This fails once for each change, so that saving again goes ahead.
  pub fn check_unchanged() {
    catch_up()
    if selection.green.as_entered() == @seen.as_entered() { return }
    @seen = selection.green
    fail Problem(wording.overtaken("this green since you opened this"))
  }
}
