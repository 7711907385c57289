// The Changing Coat, a game about when a hare should turn white.
import browser
import icons { Icon }
import widgets/toasts
import widgets/tooltips
import ./hills
import ./play
import ./rules/autumn { most_escapes }
import ./rules/calendar { date, day_count, last_tick, time_of }
import ./views/cards
import ./views/diary { Diary }
import ./views/ending { Ending }
import ./views/forecast { Forecast }
import ./views/molt { MoltBar }
import ./views/round { Round }
import ./views/stage { Hill }

// During play, Space molts wherever the focus is. Enter still presses the other buttons.
fn press(event: KeyEvent) {
  if event.ctrl or event.meta or event.alt or event.in_text_field { return }
  match event.key {
    " " if play.phase == :playing => {
      event.prevent_default()
      if not event.repeat { play.hold(:key(" ")) }
    }
    "p" | "P" if not event.repeat => if play.phase == :paused {
      play.resume()
    } else {
      play.pause()
    }
    else => {}
  }
}

fn let_go(event: KeyEvent) {
  if event.key == " " and play.phase == :playing { event.prevent_default() }
  play.release(:key(event.key))
}

fn share() {
  if await Clipboard.write(window.location.href) {
    toasts.show("Link copied. Whoever opens it gets the same snow and the same hawks.")
  } else {
    toasts.show("The link couldn't be copied, but it's in the address bar.", kind: :error)
  }
}

view Page() {
  <main class="game dark" on.keydown={press(event)} on.keyup={let_go(event)}>
    <TopBar/>
    <div class="stage">
      <Hill/>
      if play.pass_on_show is some(pass) { <cards.Overhead pass={pass}/> }
      match play.phase {
        :ready => <cards.Welcome/>
        :paused => <cards.Paused/>
        :over => <Ending/>
        :playing => {}
      }
    </div>
    <MoltBar/>
    <aside>
      <Forecast/>
      <Round/>
      <Diary/>
    </aside>
    <toasts.ToastList/>
    <tooltips.Tooltips/>
  </main>
}

view TopBar() {
  live day = play.autumn.day()

  <header>
    <h1>"The Changing Coat"</h1>
    <p class="date">
      <strong id="date">"{date(@day)}, {time_of(play.autumn.rest()).name}"</strong>
      <small id="days-left">
        if play.autumn.tick == last_tick {
          "Winter is here"
        } else {
          "{(day_count - @day).with_noun("day", "days")} to winter"
        }
      </small>
    </p>
    <Escapes left={most_escapes - play.autumn.escapes()}/>
    <div class="tools">
      <button id="share" class="ghost small" data-tip="Copy a link to this autumn" on.click={await share()}>
        <Icon name={icons.link}/>"Hillside {hills.seed}"
      </button>
      <button
        class="ghost icon"
        aria-label="Pause"
        data-tip="Pause"
        data-tip-keys="P"
        disabled={play.phase != :playing}
        on.click={play.pause()}
      >
        <Icon name={icons.pause}/>
      </button>
    </div>
  </header>
}

view Escapes(left: Int) {
  <p class="escapes">
    for i in 0..most_escapes {
      <span class.spent={i >= left}><Icon name={icons.heart}/></span>
    }
    <small id="escapes">"{left.with_noun("escape", "escapes")} left"</small>
  </p>
}
