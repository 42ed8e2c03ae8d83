// The frame that every decision's dialog has.
import widgets/dialog

// The form's `on.submit` makes the decision, and `confirm` is the label of the button that sends
// it.
pub view DecisionDialog(
  title: Str,
  confirm: Str,
  on.close,
  children: view(),
  is_destructive: Bool = false,
  is_blocked: Bool = false,
  ...form,
) {
  <dialog.Dialog class="decision" aria-label={title} on.close={on.close()}>
    <form ...>
      <h2>{title}</h2>
      children()
      <footer>
        <button type="button" on.click={on.close()}>"Not now"</button>
        <button class={if is_destructive { "danger" } else { "primary" }} disabled={is_blocked}>
          {confirm}
        </button>
      </footer>
    </form>
  </dialog.Dialog>
}

pub view NoteField(label: Str, ...textarea) {
  <div><label>{label} <textarea name="note" ...></textarea></label></div>
}
