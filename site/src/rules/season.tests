import codec
import sha256
import ./body { patch_count }
import ./calendar { end_of, rest_count }

// Sums up a season's snow, its hawks, and what each hawk makes of every coat.
fn fingerprint(seed: Seed) -> Text {
  season = Season(seed)
  var story = ""
  for rest in 0..rest_count { story.add("{season.weather.depth_at(end_of(rest))} ") }
  for rest in season.hawk_rests {
    for white in 0..=patch_count {
      sight = season.sight_at(end_of(rest), Coat.with_white(white))
      story.add("{rest} {sight.place.shelter.name} {sight.glare()} {sight.verdict().name} ")
    }
  }

  codec.hex(sha256.sha256(story)[..6])
}

// Links and best scores depend on these, so they must never change.
test fingerprint {
  1       => "c2e030a0c46b"
  2       => "dcb38c45ae7e"
  3       => "48ec9aa80309"
  7       => "a25938f3feda"
  1234    => "72ec0cdbb30b"
  999_999 => "6e0ca7cf1a03"
}
