// The rules, in the player's words.
import ../rules/autumn { most_escapes }
import ../rules/hawk { glare_for_dive, glare_for_second_look }
import ./reading { Reading }

pub view Help(on.close) {
  <Reading aria-label="How to play" on.close={on.close()}>
    <h2>"How to play"</h2>
    <dl>
      <dt>"Hold to molt"</dt>
      <dd>
        "Hold the button, or Space, and white fur spreads from her ears and feet toward her back. "
        "A tap turns one patch, and quick taps wait their turn. "
        "A whole coat takes over two days, and no patch can turn brown again. "
        "P pauses, and F makes the days go faster. "
        "Faster quickens the molt too, so a slow tap may turn more than one patch."
      </dd>
      <dt>"Take back a tap"</dt>
      <dd>
        "The meter marks the waiting patches in blue. Press “Take back”, or Backspace, within two "
        "seconds to take back your latest tap. Once its patch has turned, it's too late, and a hold "
        "can't be taken back."
      </dd>
      <dt>"Read the forecast"</dt>
      <dd>
        "Snow settles from the summit down. On each little hill, white is certain, gray is possible, "
        "and the dots are her resting places. The weather is already decided, whatever you do."
      </dd>
      <dt>"Use her shelters"</dt>
      <dd>
        "Each one hides different fur. The high one shows what whitens first, so a half-white coat "
        "can suit a half-white hill."
      </dd>
      <dt>"Try a coat"</dt>
      <dd>
        "Press “Try a coat”, or T, to set a whiter coat against the forecast before she grows it. "
        "Aim for that coat, and a hold stops by itself when she gets there."
      </dd>
      <dt>"Fool the hawks"</dt>
      <dd>
        "A hawk compares each exposed patch with the nearest part of a ring of ground around her. "
        "If {glare_for_second_look} stand out it looks again, and if {glare_for_dive} do it dives. "
        "She has the strength for {most_escapes} escapes, and the next dive catches her."
      </dd>
    </dl>
  </Reading>
}
