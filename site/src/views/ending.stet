// How the autumn went.
import ../hills
import ../play
import ../rules/autumn { Autumn }
import ../rules/calendar { date }
import ../rules/hindsight { Plan, safest_plan }
import ../rules/season { hawk_count }
import ./cards { BestScore }
import ./chart { Chart }
import ./veil { Veil }

fn headline(autumn: Autumn) -> Text {
  if autumn.is_caught() { return "Caught on {date(autumn.day())}" }
  match autumn.escapes() {
    0 => "The ghost of the hillside"
    1 => "She saw the winter in"
    else => "She saw the winter in, just"
  }
}

// Every season that's dealt has a plan with no dive in it.
fn hindsight_on(autumn: Autumn, plan: Plan) -> Text {
  unseen = hawk_count - plan.risk.second_looks
  if autumn.count_of(:dive) == 0 and autumn.count_of(:unseen) == unseen {
    return "Even with hindsight, she couldn't have done better."
  }

  "With hindsight, she could have hidden from {unseen} of the {hawk_count} hawks, and never had to run."
}

pub view Ending() {
  live autumn = play.autumn
  live plan = safest_plan(play.autumn.season)

  <Veil class="behind-ending" class.clear={not @autumn.is_caught()}>
    // The focus goes to the words and not to a button, which a late press of Space would set off.
    <section class="ending" tabindex="-1" autofocus aria-labelledby="headline">
      <h2 id="headline">{headline(@autumn)}</h2>
      <dl>
        <div class="outcome-unseen"><dt>"Unseen"</dt><dd>"{@autumn.count_of(:unseen)}"</dd></div>
        <div class="outcome-second_look">
          <dt>"Second looks"</dt><dd>"{@autumn.count_of(:second_look)}"</dd>
        </div>
        <div class="outcome-escape"><dt>"Narrow escapes"</dt><dd>"{@autumn.escapes()}"</dd></div>
      </dl>
      <Chart autumn={@autumn} plan={@plan}/>
      <p class="hindsight">{hindsight_on(@autumn, @plan)}</p>
      <BestScore/>
      <div class="row">
        <button class="primary" on.click={play.start_over()}>"Try this autumn again"</button>
        <button on.click={hills.go_to_another()}>"Another hillside"</button>
      </div>
    </section>
  </Veil>
}
