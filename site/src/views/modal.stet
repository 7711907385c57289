// The page's dialogs, which may open while Space is still down from molting.
import widgets/dialog

// The page's own key handler hears nothing from inside a dialog.
pub view Modal(on.close, children: view(), ...dialog) {
  <dialog.Dialog
    on.close={on.close()}
    on.keydown={if event.key == " " and event.repeat { event.prevent_default() }}
    ...
  >
    children()
  </dialog.Dialog>
}
