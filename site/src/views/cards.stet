// The cards that lie over the hillside while the clock is stopped.
import ../hills
import ../play
import ../rules/autumn { Pass }
import ../rules/calendar { day_count }
import ./hawk_view { HawkView }
import ./trial
import ./veil { Veil }

fn go_on() {
  play.resume()
  Window.focus("hold")
}

pub view Welcome() {
  live summit = play.autumn.season.hillside.summit()

  // The card goes in the open sky, on the other side from the summit.
  <div
    class="notice welcome"
    class.on-right={@summit.column < 45}
    class.has-extra-line={hills.is_link_broken or hills.best is not none}
  >
    <h2>"When should a hare turn white?"</h2>
    <p>
      "Snow will come and go for {day_count} days, and hawks look for fur that doesn't match the ground. "
      "Hold the button to whiten her, a patch at a time, but choose your moment. "
      <strong>"No patch can turn brown again."</strong>
      " "
      <button class="link" on.click={trial.open()}>"Try a coat first"</button>
      ", or press T at any time."
    </p>
    if hills.is_link_broken {
      <p class="warning">"That link names no hillside, so here's the first."</p>
    }
    <BestScore/>
    <div class="row">
      <button class="primary" autofocus on.click={go_on()}>"Begin the autumn"</button>
      <button on.click={hills.go_to_another()}>"Another hillside"</button>
    </div>
  </div>
}

pub view BestScore() {
  if hills.best is some(best) {
    <small id="best">
      "Your best here: unseen by {best.unseen.with_noun("hawk", "hawks")}, "
      "with {best.escapes.with_noun("narrow escape", "narrow escapes")}."
    </small>
  }
}

pub view Overhead(pass: Pass) {
  <Veil>
    <HawkView pass={pass} setting={:over_hill}>
      <button
        class="small"
        class.making-way={play.phase == :paused}
        on.click={
          play.end_view()
          go_on()
        }
      >
        "Go on"
      </button>
    </HawkView>
  </Veil>
}

pub view Paused() {
  <div class="notice paused" class.below-view={play.pass_on_show is not none}>
    <h2>"Paused"</h2>
    <button class="primary" autofocus on.click={go_on()}>"Resume"</button>
    <button on.click={play.start_over()}>"Start over"</button>
  </div>
}
