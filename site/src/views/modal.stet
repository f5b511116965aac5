// The frame that all the dialogs share.
import icons { Icon }
import widgets/dialog
import ../dialogs

// A stray click outside doesn't close it, so a half-filled form isn't lost.
pub view Modal(title: Str, subtitle: Str = "", is_wide: Bool = false, children: view()) {
  <dialog.AlertDialog
    class="modal"
    class.roomy={is_wide}
    aria-label={title}
    on.close={dialogs.close()}
  >
    <div class="modal-heading">
      <hgroup>
        <h2>{title}</h2>
        if not subtitle.is_empty() { <p>{subtitle}</p> }
      </hgroup>
      <button type="button" class="icon ghost" aria-label="Close" on.click={dialogs.close()}>
        <Icon name={icons.x}/>
      </button>
    </div>
    children()
  </dialog.AlertDialog>
}

// `children` are any other buttons.
pub view FormFooter(submit: Str, problem: Str?, children: view()) {
  if problem is some(text) { <p class="danger problem" role="alert">{text}</p> }
  <footer>
    children()
    <button type="button" class="end" on.click={dialogs.close()}>"Cancel"</button>
    <button class="primary">{submit}</button>
  </footer>
}
