// Her three resting places, and how her coat would do in each of them now.
import browser
import ../art/closeup { Closeup }
import ../art/scene { snowiness_at }
import ../play
import ../rules/prospects { Prospect, prospects }
import ./painting { Easel, Painting }
import ./stage
import ./words { advice_for, standing_out }

pub view Round() {
  <section class="panel">
    <h2>"Her daily round" <small>"If a hawk came now"</small></h2>
    <ol class="places">
      for prospect in prospects(play.autumn) { <Place prospect={prospect}/> }
    </ol>
  </section>
}

view Place(prospect: Prospect) {
  live shelter = prospect.sight.place.shelter
  live verdict = prospect.sight.verdict()
  live glare = prospect.sight.glare()

  <li class="outcome-{@verdict.name}" aria-current={prospect.is_current}>
    <Thumbnail prospect={prospect}/>
    <div>
      <p><strong>{@shelter.title}</strong>" "<small class="time">{prospect.time.name}</small></p>
      <small class="shows">
        "Shows {@shelter.exposed_parts().map(part => part.name).join(", ")}"
      </small>
      <small class="settles">
        "Whitens at {prospect.settling.first}–{prospect.settling.last} cm"
      </small>
    </div>
    <div class="advice">
      <strong>{advice_for(@verdict)}</strong>
      <small>{standing_out(@glare, @glare)}</small>
    </div>
  </li>
}

view Thumbnail(prospect: Prospect) {
  fn paint(easel: Easel) {
    (sight, depth) = (prospect.sight, play.autumn.snow_depth())
    snowiness = snowiness_at(play.autumn.season.hillside, sight.place, depth)
    picture = Closeup { sight, stop: prospect.stop, snow: stage.snow, snowiness }
    picture.draw(easel.pen, easel.scenery, 176.0)
  }

  <Painting
    subject={(copy prospect.sight, stage.snow)}
    class="thumbnail"
    width="140"
    height="140"
    aria-hidden="true"
    on.paint={paint(value)}
  />
}
