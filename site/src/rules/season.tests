import codec
import sha256
import ./body { patch_count }
import ./calendar { day_count, end_of, last_tick, rest_count }
import ./hawk { Verdict }
import ./hillside { Spot, columns, rows }

fn digest(story: Str) -> Text { codec.hex(sha256.sha256(story)[..6]) }

// The fingerprints were taken with these words, so they stay, whatever the verdicts are named.
table word_for(verdict: Verdict) -> Str {
  :unseen      => "unseen"
  :second_look => "second_look"
  :dive        => "chase"
}

// Sums up a season's snow, its hawks, and what each hawk makes of every coat.
fn fingerprint(seed: Seed) -> Text {
  season = Season(seed)
  var story = ""
  for rest in 0..rest_count { story.add("{season.weather.depth_at(end_of(rest))} ") }
  for rest in season.hawk_rests {
    for white in 0..=patch_count {
      sight = season.sight_at(end_of(rest), Coat.with_white(white))
      story.add("{rest} {sight.place.shelter.name} {sight.glare()} {word_for(sight.verdict())} ")
    }
  }

  digest(story)
}

// Links and best scores depend on these, so they must never change.
test fingerprint {
  1       => "c2e030a0c46b"
  2       => "dcb38c45ae7e"
  3       => "48ec9aa80309"
  7       => "a25938f3feda"
  1234    => "72ec0cdbb30b"
  999_999 => "6e0ca7cf1a03"
}

// Sums up every range that the forecast gives, on each day of the autumn.
fn forecast_fingerprint(seed: Seed) -> Text {
  season = Season(seed)
  var story = ""
  for today in 0..day_count {
    for outlook in season.forecast(today) {
      story.add("{today} {outlook.day} {outlook.low} {outlook.high} ")
    }
  }

  digest(story)
}

// Sums up the rest of what the player goes by: where the shelters are, when each spot turns white,
// and the snow between one hawk and the next.
fn hillside_fingerprint(seed: Seed) -> Text {
  season = Season(seed)
  var story = ""
  for place in season.hillside.round {
    story.add("{place.shelter.name} {place.column} {place.row} ")
  }

  for row in 0..rows {
    for column in 0..columns {
      story.add("{season.hillside.settling_depth(Spot { column, row })} ")
    }
  }

  for tick in 0..=last_tick { story.add("{season.weather.depth_at(tick)} ") }
  digest(story)
}

test forecast_fingerprint {
  1       => "617a8a1c0d3b"
  2       => "2698ab732b29"
  3       => "18c0c09e231b"
  7       => "b3d2b95be110"
  1234    => "c55c76878533"
  999_999 => "5a6191ec0165"
}

test hillside_fingerprint {
  1       => "9a2c1ca2ace4"
  2       => "4a1957992d4e"
  3       => "a53261f25c4b"
  7       => "986f1967d638"
  1234    => "b4d2d1581d5d"
  999_999 => "268be126a41f"
}

// A small change to which seasons are worth playing could miss those six, and still deal another
// season to many seeds. Two draws next to never have the same hawks, so the hawks tell them apart.
test "each of the first hundred seeds is dealt the season that it always was" {
  var story = ""
  for seed in 1..=100 {
    for rest in Season(seed).hawk_rests { story.add("{rest} ") }
  }

  expect digest(story) == "e2109f1f58ce"
}
