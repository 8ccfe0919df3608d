// A form in a dialog. A click outside it doesn't close it, since that would lose what was typed.
import widgets/dialog

pub view FormDialog(title: Str, problem: Text?, on.save, on.close, children: view()) {
  <dialog.AlertDialog class="form-dialog" aria-label={title} on.close={on.close()}>
    <form on.submit={on.save()}>
      <h2>{title}</h2>
      children()
      if problem is some(reason) { <p class="alert danger" role="alert">{reason}</p> }
      <footer>
        <button type="button" on.click={on.close()}>"Cancel"</button>
        <button class="primary">"Save"</button>
      </footer>
    </form>
  </dialog.AlertDialog>
}
