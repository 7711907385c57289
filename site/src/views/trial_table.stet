// The trial's table, which sets her three places against now and each day of the forecast.
import browser
import icons { Icon }
import ../play
import ../rules/calendar { date, day_of }
import ../rules/coat { WhiteCount }
import ../rules/hawk { verdict_for }
import ../rules/trial { Range, Stretch, try_coat }
import ../rules/weather { centimeters }
import ./words { advice_for, span, standing_out }

const label = "How this coat would do in each place, now and on each forecast day"

pub view TrialTable(white: WhiteCount) {
  var has_more_below = false
  var box: HTMLElement? = none
  live rows = try_coat(play.autumn, white)
  live lying = centimeters(play.autumn.snow_depth())
  live dates = @rows[0].cells.map(cell => date(day_of(cell.rest)))

  // The browser rounds these heights, so the very end may seem to be a pixel away.
  fn measure() {
    scroller = @box else return
    @has_more_below =
      F64(scroller.scroll_height - scroller.client_height) - scroller.scroll_top > 1.0
  }

  // The window changes the height of the box that scrolls, and the slider that of the table in it.
  fn watch(part: HTMLElement) { ResizeObserver(_ => measure()).observe(part) }

  <div
    class="scroller"
    role="region"
    tabindex="0"
    aria-label={label}
    on.mount={
      @box = element
      watch(element)
    }
    on.scroll={measure()}
  >
    <table aria-label={label} on.mount={watch(element)}>
      <thead>
        <tr>
          for heading in ["Place", "Now"] + @dates { <th scope="col">{heading}</th> }
        </tr>
      </thead>
      <tbody>
        for row in @rows key row.time {
          <tr>
            <th scope="row">{row.now.place.shelter.title}" "<small>{row.time.name}</small></th>
            <td>
              <Snow range={exactly(@lying)}/>
              <Verdicts glare={exactly(row.now.glare())}/>
            </td>
            for cell in row.cells key cell.rest {
              <td>
                <Snow range={cell.snow}/>
                <Strip stretches={cell.strip()}/>
                <Verdicts glare={cell.glare()}/>
                if cell.white < white { <p class="only">"only {cell.white} by then"</p> }
              </td>
            }
          </tr>
        }
      </tbody>
    </table>
  </div>
  if @has_more_below {
    <p class="more" aria-hidden="true">
      <span>"More below"<Icon name={icons.chevron_down}/></span>
    </p>
  }
  if not @dates.is_empty() {
    <small class="key">"Each strip runs from the least snow to the most."</small>
  }
}

fn exactly(number: Int) -> Range { Range { low: number, high: number } }

view Snow(range: Range) {
  <p class="snow">
    <span>"{span(range.low, range.high)} cm"</span><span class="sr-only">" of snow"</span>
  </p>
}

view Verdicts(glare: Range) {
  live best = verdict_for(glare.low)
  live worst = verdict_for(glare.high)

  <p class="verdicts">
    <strong class="outcome-{@best.name}">{advice_for(@best)}</strong>
    if @worst != @best {
      " to "<strong class="outcome-{@worst.name}">{advice_for(@worst)}</strong>
    }
  </p>
  <p class="glare">{standing_out(glare.low, glare.high)}</p>
}

view Strip(stretches: List<Stretch>) {
  live words = stretches.map(stretch => advice_for(stretch.verdict)).join(", ")

  <div class="strip" role="img" aria-label="From least snow to most: {@words}">
    for i, stretch in stretches key i {
      <i class="outcome-{stretch.verdict.name}" style.flex-grow={stretch.millimeters}></i>
    }
  </div>
}
