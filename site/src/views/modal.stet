// The page's dialogs, which may open while Space is still down from molting.
import widgets/dialog

// The page's own key handler hears nothing from inside a dialog.
pub view Modal(on.close, children: view(), ...dialog) {
  <dialog.Dialog
    on.close={on.close()}
    on.keydown={if event.key == " " and event.repeat { event.prevent_default() }}
    ...
  >
    children()
  </dialog.Dialog>
}

// Something to read. A browser scrolls to whatever has the focus, so "Close" is always in sight,
// and the rest opens at its beginning.
pub view Reading(on.close, children: view(), ...dialog) {
  <Modal class="wide" on.close={on.close()} ...>
    children()
    <footer><button class="primary" autofocus on.click={on.close()}>"Close"</button></footer>
  </Modal>
}
