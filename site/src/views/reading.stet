// A dialog with something to read, which is the help or a diary entry.
import ./modal { Modal }

// A browser scrolls to whatever has the focus, so "Close" is always in sight, and the rest opens
// at its beginning.
pub view Reading(on.close, children: view(), ...dialog) {
  <Modal class="reading" on.close={on.close()} ...>
    children()
    <footer><button class="primary" autofocus on.click={on.close()}>"Close"</button></footer>
  </Modal>
}
