import ./autumn { played }
import ./hillside { made_up }

test "a place's depths come from the ring around it" {
  // The ring runs from column 51 to column 69, and its middle spot is in column 60.
  hillside = made_up(:heather, spot => spot.column * 2)
  expect settling_at(hillside, hillside.round[0]) == Settling { first: 10, half: 12, last: 14 }
}

test "when a hawk comes, it sees what the current place's prospect said" {
  autumn = played(each(1..=4), _ => true)
  current = prospects(autumn).filter(prospect => prospect.is_current)
  expect current.map(prospect => prospect.sight) == [autumn.passes[autumn.passes.size - 1].sight]
}
