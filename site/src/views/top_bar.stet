// The date, the escapes that are left, and the buttons that aren't part of the game itself.
import browser
import icons { Icon }
import widgets/toasts
import ../clock
import ../hills
import ../play
import ../rules/autumn { most_escapes }
import ../rules/calendar { date, day_count, last_tick, time_of }
import ../sound
import ./help { Help }

fn share() {
  if await Clipboard.write(window.location.href) {
    toasts.show("Link copied. Whoever opens it gets the same snow and the same hawks.")
  } else {
    toasts.show("The link couldn't be copied, but it's in the address bar.", kind: :error)
  }
}

pub view TopBar() {
  var is_helping = false
  live day = play.autumn.day()

  <header>
    <h1>"The Changing Coat"</h1>
    <p class="date">
      <strong id="date">"{date(@day)}, {time_of(play.autumn.rest()).name}"</strong>
      <small id="days-left">
        if play.autumn.tick == last_tick {
          "Winter is here"
        } else {
          "{(day_count - @day).with_noun("day", "days")} to winter"
        }
      </small>
    </p>
    <Escapes left={most_escapes - play.autumn.escapes()}/>
    <div class="tools">
      <button
        id="share"
        aria-label="Copy a link to hillside {hills.seed}"
        class="ghost small"
        data-tip="Copy a link to this autumn"
        on.click={await share()}
      >
        <Icon name={icons.link}/><span>"Hillside {hills.seed}"</span>
      </button>
      <button
        class="ghost icon"
        aria-label="Faster"
        aria-pressed={clock.is_faster}
        data-tip="Faster"
        data-tip-keys="F"
        on.click={clock.toggle_faster()}
      >
        <Icon name={icons.fast_forward}/>
      </button>
      <button
        class="ghost icon"
        aria-label="Pause"
        data-tip="Pause"
        data-tip-keys="P"
        disabled={play.phase != :playing}
        on.click={play.pause()}
      >
        <Icon name={icons.pause}/>
      </button>
      <button
        class="ghost icon"
        aria-label="Sound"
        aria-pressed={sound.is_on}
        data-tip="Sound"
        on.click={sound.toggle()}
      >
        <Icon name={if sound.is_on { icons.volume_2 } else { icons.volume_x }}/>
      </button>
      <button
        class="ghost icon"
        aria-label="How to play"
        data-tip="How to play"
        on.click={
          play.pause()
          @is_helping = true
        }
      >
        <Icon name={icons.circle_question_mark}/>
      </button>
    </div>
  </header>
  if @is_helping { <Help on.close={@is_helping = false}/> }
}

view Escapes(left: Int) {
  <p class="escapes">
    for i in 0..most_escapes {
      <span class.spent={i >= left}><Icon name={icons.heart}/></span>
    }
    <small id="escapes">"{left.with_noun("escape", "escapes")} left"</small>
  </p>
}
