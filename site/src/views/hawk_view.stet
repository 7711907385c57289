// A hawk's view of the hare, with its verdict.
import browser
import ../art/closeup { Closeup }
import ../art/land
import ../art/scene { snowiness_at }
import ../play
import ../rules/autumn { Pass }
import ../rules/calendar { end_of, rests_per_day }
import ../rules/diary { entry_for }
import ../rules/hawk { glare_for_dive, glare_for_second_look }
import ./painting { Easel, Painting }

// A view lies over the hill as its hawk passes, and can be opened again from the diary.
pub table Setting | class: Literal {
  over_hill       | "over-hill"
  in_diary        | "in-diary"
}

pub view HawkView(pass: Pass, setting: Setting, children: view()) {
  live entry = entry_for(pass, play.autumn.was_caught_in(pass))

  fn paint(easel: Easel) {
    hillside = play.autumn.season.hillside
    depth = play.autumn.season.weather.depth_at(end_of(pass.rest))
    picture = Closeup {
      sight: pass.sight,
      stop: pass.rest % rests_per_day,
      snow: land.snow_shape(hillside, depth),
      snowiness: snowiness_at(hillside, pass.sight.place, depth),
    }

    picture.draw_for_hawk(easel.pen, easel.scenery)
  }

  <div class="hawk-view {setting.class} outcome-{@entry.outcome.name}">
    <figure>
      <Painting
        key={pass.rest}
        subject={pass}
        class="picture"
        width="720"
        height="720"
        role="img"
        aria-label="The hare {pass.sight.place.shelter.place}, as the hawk saw her"
        on.paint={paint(value)}
      />
      <figcaption>"The ring of dots is the ground that the hawk compares her with."</figcaption>
    </figure>
    <div class="words">
      <small>"The hawk's view · {@entry.when}"</small>
      <h2>{@entry.outcome.headline}</h2>
      <p class="figures">{@entry.figures}</p>
      <Gauge glare={pass.sight.glare()}/>
      <p class="story">{@entry.story}</p>
      children()
    </div>
  </div>
}

// A notch for each patch that stood out, against the numbers that change a hawk's mind.
view Gauge(glare: Int) {
  <div class="gauge" aria-hidden="true">
    for notch in 1..=glare_for_dive + 5 {
      <i class.lit={notch <= glare}>
        if notch == glare_for_second_look { <span>"{notch}: it looks"</span> }
        if notch == glare_for_dive { <span>"{notch}: it dives"</span> }
      </i>
    }
  </div>
}
