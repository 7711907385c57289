// The whole autumn on one chart: the snow, the molt, the hawks, and the molt that was safest.
import ../rules/autumn { Autumn }
import ../rules/calendar { Rest, end_of, rest_count, rests_per_day }
import ../rules/hindsight { Plan }

const left = 40
const floor = 150

// These are where a rest ends, and the heights of a coat and of a depth of snow.
fn x_of(rest: Int) -> Int { left + (rest + 1) * 7 }
fn y_of_coat(white: Int) -> Int { floor - white * 3 }
fn y_of_snow(depth: Int) -> Int { floor - depth * 2 / 5 }

// A line that starts in the bottom left corner.
fn line_through(points: [(Int, Int)]) -> Text {
  "{left},{floor} " + points.map(((x, y)) => "{x},{y}").join(" ")
}

fn snow_line(autumn: Autumn) -> Text {
  tops = List.filled_by(rest_count, rest => {
    (x_of(rest), y_of_snow(autumn.season.weather.depth_at(end_of(rest))))
  })

  line_through(tops + [(x_of(rest_count - 1), floor)])
}

fn coat_line(white_counts: [Int], rests: [Int]) -> Text {
  line_through(List.filled_by(white_counts.size, i => (x_of(rests[i]), y_of_coat(white_counts[i]))))
}

pub view Chart(autumn: Autumn, plan: Plan) {
  live hawk_rests = autumn.season.hawk_rests
  live every_rest = List.filled_by(rest_count, rest => rest)

  <figure>
    <svg viewBox="0 0 590 172" role="img" aria-label="The snow and her molt, day by day">
      <polygon class="snow" points={snow_line(autumn)}/>
      for rest in @hawk_rests { <Hawk autumn={autumn} rest={rest}/> }
      <polyline class="safest" points={coat_line(plan.white_counts, @hawk_rests)}/>
      <polyline class="coat" points={coat_line(autumn.white_by_rest, @every_rest)}/>
      <Axes/>
    </svg>
    <figcaption>
      <span class="coat">"Her white patches"</span>
      <span class="safest">"The safest molt"</span>
      <span class="snow">"Snow"</span>
    </figcaption>
  </figure>
}

// A hawk that she didn't live to meet has no color.
view Hawk(autumn: Autumn, rest: Rest) {
  live verdict = autumn.passes.first_where(pass => pass.rest == rest)?.sight.verdict()

  <g class="hawk outcome-{@verdict?.name else "unmet"}" transform="translate({x_of(rest)} 13)">
    <line y1="8" y2={floor - 13}/>
    <path d="M0 5L-3 0L-8 -4L-2 -3L0 -5L2 -3L8 -4L3 0Z"/>
  </g>
}

view Axes() {
  <g class="axes">
    for white in [0, 20, 40] {
      <text x={left - 8} y={y_of_coat(white) + 4} text-anchor="end">"{white}"</text>
    }
    for depth in [150, 300] {
      <text x={x_of(rest_count - 1) + 6} y={y_of_snow(depth) + 4}>"{depth / 10} cm"</text>
    }
    for day in [0, 7, 14, 21] {
      <text x={x_of(day * rests_per_day - 1)} y={floor + 17}>"{day + 1} Nov"</text>
    }
  </g>
}
