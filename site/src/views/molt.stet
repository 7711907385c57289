// The one control that changes the coat, and a picture and a meter of how far that has got.
import ../clock
import ../controls
import ../play
import ../rules/body { Part, patch_count, patches }
import ../rules/coat { Coat, WhiteCount }
import ../rules/game { Game }
import ./portrait { Portrait }
import ./trial

pub view MoltBar() {
  live coat = play.autumn.coat

  // The bar keeps its place at the ending, where it takes the presses that come too late.
  <section class="molt" class.unbegun={play.phase == :ready} aria-label="Her coat">
    <Portrait coat={@coat} id="portrait" aria-hidden="true"/>
    <p class="count">
      <strong id="white-count">"{@coat.white_count()} of {patch_count}"</strong>
      <span class.sr-only={play.aim is not none}>" patches white"</span>
      if play.waiting > 0 {
        <span id="waiting" class="sr-only">", and {play.waiting} waiting"</span>
      }
      if play.aim is some(aim) { " "<span id="aim">"Aiming for {aim}"</span> }
    </p>
    <Meter coat={@coat} waiting={play.waiting} aim={play.aim}/>
    <button
      id="try"
      class="small"
      data-tip="Try a whiter coat against the forecast"
      data-tip-keys="T"
      disabled={not trial.can_open}
      on.click={trial.open()}
    >
      "Try a coat"
    </button>
    <TakeBackButton/>
    <HoldButton/>
  </section>
}

view Meter(coat: Coat, waiting: WhiteCount, aim: WhiteCount?) {
  live white = coat.white_count()

  <ol class="meter" aria-hidden="true">
    for part in Part.all {
      <li style.flex-grow={part.size()} class.turning={coat.turning_part() == part}>
        <span>
          for i, patch in patches key i {
            if patch.part == part {
              <i
                class.white={coat.is_white(i)}
                class.waiting={@white <= i < @white + waiting}
                class.aim={aim == i + 1}
              ></i>
            }
          }
        </span>
        {part.name}
      </li>
    }
  </ol>
}

// This is dimmed and not disabled, so that it keeps the focus when its last tap goes.
view TakeBackButton() {
  claim never uses Game.pause

  live can_take_back = play.can_take_back(clock.frame_time)

  <button
    id="take-back"
    class="small"
    // A tooltip would cover the meter or the molt button, so the help names the key.
    aria-keyshortcuts="Backspace"
    aria-disabled={not @can_take_back}
    on.click={play.take_back(play.millis(event.time_stamp))}
    // Enter would click again at each repeat.
    on.keydown={if event.key == "Enter" and event.repeat { event.prevent_default() }}
    // A long touch asks for the browser's menu, which would pause.
    on.contextmenu={event.prevent_default()}
  >
    "Take back"
  </button>
}

view HoldButton() {
  live turning = play.autumn.coat.turning_part()
  live is_whitening = play.is_molting and @turning is not none and play.pass_on_show is none

  <button
    id="hold"
    class="plain"
    class.held={@is_whitening}
    aria-label="Hold to molt"
    disabled={play.phase != :playing}
    aria-disabled={@turning is none}
    on.pointerdown={controls.press_pointer(event)}
    // With a handler for moves, the button still hears of a release that happens outside it.
    on.pointermove={controls.release_pointer_if_up(event)}
    on.pointerup={controls.release_pointer(event)}
    on.pointercancel={controls.release_pointer(event)}
    on.contextmenu={event.prevent_default()}
    on.keydown={
      if event.key != "Enter" { return }
      event.prevent_default()
      controls.press_key(event)
    }
    on.click={controls.click(event)}
  >
    if @turning is some(part) {
      <strong>"Hold to molt"</strong>
      <small>
        "{if @is_whitening { "Whitening" } else { "Next:" }} her {part.name}"<kbd>"Space"</kbd>
      </small>
    } else {
      <strong>"White until spring"</strong>
      if play.phase != :over { <small>"The days hurry by"</small> }
    }
  </button>
}
