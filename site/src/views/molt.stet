// The one control that changes the coat, and a picture and a meter of how far that has got.
import browser
import ../play
import ../rules/body { Part, patch_count, patches }
import ../rules/coat { Coat }

pub view MoltBar() {
  live coat = play.autumn.coat

  <section class="molt" class.idle={play.phase is :ready | :over} aria-label="Her coat">
    <Portrait coat={@coat}/>
    <div class="progress">
      <p>
        <strong id="white-count">"{@coat.white_count()} of {patch_count}"</strong>" patches white"
      </p>
      <Meter coat={@coat}/>
    </div>
    <HoldButton/>
  </section>
}

view Portrait(coat: Coat) {
  var canvas: HTMLCanvasElement? = none

  task paint {
    restart on @canvas, coat

    pen = @canvas?.get_context("2d") else return
    pen.reset()
    pen.set_transform(1.7, 0, 0, 1.7, 122, 132)
    play.scenery.hare.draw(pen, coat)
  }

  <canvas
    id="portrait"
    width="260"
    height="204"
    aria-hidden="true"
    on.mount={@canvas = element}
  ></canvas>
}

view Meter(coat: Coat) {
  <ol class="meter" aria-hidden="true">
    for part in Part.all {
      <li style.flex-grow={part.size()} class.turning={coat.turning_part() == part}>
        <span>
          for i, patch in patches key i {
            if patch.part == part { <i class.white={coat.is_white(i)}></i> }
          }
        </span>
        {part.name}
      </li>
    }
  </ol>
}

view HoldButton() {
  live turning = play.autumn.coat.turning_part()
  live is_whitening = play.is_molting and @turning is not none and play.pass_on_show is none

  <button
    id="hold"
    class="plain"
    class.held={@is_whitening}
    aria-label="Hold to molt"
    disabled={play.phase != :playing}
    aria-disabled={@turning is none}
    on.pointerdown={play.hold_pointer(event)}
    // With a handler for moves, the button still hears of a release that happens outside it.
    on.pointermove={}
    on.pointerup={play.release_pointer(event)}
    on.pointercancel={play.release_pointer(event)}
    on.contextmenu={event.prevent_default()}
    on.keydown={
      if event.key != "Enter" { return }
      event.prevent_default()
      play.hold_key(event)
    }
    // A screen reader or voice control sends a bare click, whose count is 0.
    on.click={play.click(event.click_count == 0, event.time_stamp)}
  >
    if @turning is some(part) {
      <strong>"Hold to molt"</strong>
      <small>
        "{if @is_whitening { "Whitening" } else { "Next:" }} her {part.name}"<kbd>"Space"</kbd>
      </small>
    } else {
      <strong>"White until spring"</strong>
      if play.phase != :over { <small>"The days hurry by"</small> }
    }
  </button>
}
