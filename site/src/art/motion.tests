import ../rules/calendar { end_of }
import ../rules/season { Season }

test "she's sitting still in the place that a hawk judges, by the end of each rest" {
  hillside = Season(1).hillside
  for rest in 0..rest_count {
    place = land.middle_of(hillside.place_for(rest))
    expect hare_at(hillside, F64(end_of(rest))) == Stride { ground: place }
  }
}

test "she never jumps from one place to another" {
  hillside = Season(1).hillside
  for tenth in 0..2000 {
    now = F64(tenth) / 10.0
    expect (hare_at(hillside, now + 0.1).ground - hare_at(hillside, now).ground).length() < 5.0
  }
}
