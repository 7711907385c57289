import ../rules/calendar { end_of, rest_count }
import ../rules/season { Season }

test "snow falls from the sky when it's piling up, and not in a thaw" {
  weather = Season(each(1..=3)).weather
  for rest in 1..rest_count {
    change = weather.depth_at(end_of(rest)) - weather.depth_at(end_of(rest - 1))
    snowfall = light_at(weather, F64(end_of(rest) - 24)).snowfall
    if change >= 25 { expect snowfall > 0.5 }
    if change <= 0 { expect snowfall == 0.0 }
  }
}
