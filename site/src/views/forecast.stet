// The forecast, as a row of little hills with their snow lines.
import ../play
import ../rules/forecast { days_ahead }
import ../rules/prospects { settling_at }
import ../rules/weather { centimeters }
import ./words { span }

// The hill is white to its foot at this many centimeters.
const covered_at = 27

pub view Forecast() {
  live today = play.autumn.day()
  live now = centimeters(play.autumn.snow_depth())
  live season = play.autumn.season
  live outlooks = @season.forecast(@today)
  live marks = @season.hillside.round.map(place => settling_at(@season.hillside, place).half)

  <section class="panel">
    <h2>"Forecast" <small>"Snow on the summit at noon, in cm"</small></h2>
    <ol class="days">
      <Day label="Now" low={@now} high={@now} marks={@marks}/>
      for outlook in @outlooks key outlook.day {
        <Day label="{outlook.day + 1} Nov" low={outlook.low} high={outlook.high} marks={@marks}/>
      }
      if @outlooks.size < days_ahead {
        <li class="winter" style.flex-grow={days_ahead - @outlooks.size}>"Winter"</li>
      }
    </ol>
  </section>
}

// Snow that's certain is solid and snow that's possible is faint. The dots are her resting places.
view Day(label: Str, low: Int, high: Int, marks: List<Int>) {
  <li>
    <small>{label}</small>
    <svg viewBox="0 0 60 50" aria-hidden="true">
      <polygon class="earth" points={summit(covered_at)}/>
      <polygon class="possible" points={summit(high)}/>
      <polygon class="certain" points={summit(low)}/>
      for i, depth in marks key i { <circle cx="30" cy={level_of(depth)} r="2.4"/> }
    </svg>
    <strong>{span(low, high)}</strong>
  </li>
}

fn level_of(depth: Int) -> Int { 2 + min(depth, covered_at) * 46 / covered_at }

// The corners of the part of the hill that's above the snow line.
fn summit(depth: Int) -> Text {
  spread = 4 + min(depth, covered_at) * 26 / covered_at
  "26,2 34,2 {30 + spread},{level_of(depth)} {30 - spread},{level_of(depth)}"
}
