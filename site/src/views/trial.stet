// The trial, where the player tries a whiter coat on her before she grows it.
import ../hills
import ../play
import ../rules/body { patch_count }
import ../rules/coat { Coat, WhiteCount }
import ./modal { Modal }
import ./portrait { Portrait }
import ./trial_table { TrialTable }

pub var is_open = false
pub live can_open = not play.autumn.is_over()

pub fn open() {
  if not @can_open { return }
  play.pause()
  @is_open = true
}

fn close() { @is_open = false }

// The browser's Back can change the hillside from behind a dialog.
task close_when_hillside_changes {
  restart on hills.seed

  close()
}

pub view Trial() {
  live count = play.autumn.coat.white_count()
  var white: WhiteCount = play.aim else @count

  fn aim() {
    play.aim_for(@white)
    close()
  }

  // The button goes with the aim, so the focus needs somewhere else to be.
  fn clear_aim() {
    play.clear_aim()
    Window.focus("trial-slider")
  }

  <Modal class="trial" aria-labelledby="trial-title" on.close={close()}>
    <header>
      <Portrait
        coat={Coat.with_white(@white)}
        role="img"
        aria-label="The hare with {@white.with_noun("white patch", "white patches")}"
      />
      <h2 id="trial-title">"A trial coat"</h2>
      <p>
        <strong id="trial-count">"{@white} of {patch_count}"</strong>" patches white"
      </p>
      <input
        id="trial-slider"
        type="range"
        aria-label="White patches"
        min={@count}
        max={patch_count}
        value={edit @white}
        autofocus
      />
    </header>
    <TrialTable white={@white}/>
    <footer>
      <button on.click={close()}>"Close"</button>
      if play.aim is not none {
        <button on.click={clear_aim()}>"Clear the aim"</button>
      }
      if @white > @count {
        <button class="primary" on.click={aim()}>"Aim for this coat"</button>
      }
    </footer>
  </Modal>
}
