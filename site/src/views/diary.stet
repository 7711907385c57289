// The hare's diary, with the newest hawk first. An entry opens that hawk's view again.
import ../play
import ../rules/autumn { Pass }
import ../rules/diary { entry_for }
import ./hawk_view { HawkView }
import ./reading { Reading }

pub view Diary() {
  var opened: Pass? = none
  live passes = play.autumn.passes

  fn open(pass: Pass) {
    play.pause()
    @opened = pass
  }

  <section class="panel diary">
    <h2>"Diary" <small>{@passes.size.with_noun("hawk", "hawks")}" so far"</small></h2>
    if @passes.is_empty() {
      <p class="blank">"No hawks yet. The birches are yellow, and the nights smell of snow."</p>
    }
    <ol aria-live="polite" aria-label="Diary">
      for pass in @passes.reversed() { <Note pass={pass} on.open={open(pass)}/> }
    </ol>
  </section>
  if @opened is some(pass) {
    <Reading aria-label="The hawk's view" on.close={@opened = none}>
      <HawkView pass={pass} setting={:in_diary}/>
    </Reading>
  }
}

view Note(pass: Pass, on.open) {
  live entry = entry_for(pass, play.autumn.was_caught_in(pass))

  <li class="outcome-{@entry.outcome.name}">
    <button class="plain" on.click={on.open()}>
      <span class="heading">
        <strong>{@entry.outcome.headline}</strong>" "<small>{@entry.when}</small>
      </span>
      <span class="story">{@entry.story}</span>
    </button>
  </li>
}
