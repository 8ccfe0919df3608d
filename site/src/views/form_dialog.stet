// A form in a dialog. A click outside it doesn't close it, since that would lose what was typed.
import widgets/dialog

// `source` is the part of the plan that the fields were filled from, as it is now. If that has
// changed since, saving them would undo the change.
pub view FormDialog<T: Equal + Copy + Owned>(
  title: Str,
  source: T,
  problem: Text?,
  on.save,
  on.close,
  children: view(),
) {
  var filled_from: T = copy source
  live is_stale = source != @filled_from

  <dialog.AlertDialog class="form-dialog" aria-label={title} on.close={on.close()}>
    <form on.submit={if not @is_stale { on.save() }}>
      <h2>{title}</h2>
      children()
      if @is_stale {
        <p class="alert danger" role="alert">
          "This was changed in another tab, so it can't be saved. Cancel, and open it again."
        </p>
      } else if problem is some(reason) {
        <p class="alert danger" role="alert">{reason}</p>
      }
      <footer>
        <button type="button" on.click={on.close()}>"Cancel"</button>
        <button class="primary">"Save"</button>
      </footer>
    </form>
  </dialog.AlertDialog>
}
