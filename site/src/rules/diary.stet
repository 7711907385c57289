// Puts each hawk's pass into words, as the hare would tell it.
import ./autumn { Pass }
import ./body { Part, PatchNumber, patch_count, patches }
import ./calendar { date, day_of, time_of }
import ./hawk { Sight, Verdict }

pub table Outcome | headline: Str {
  unseen          | "Unseen"
  second_look     | "A second look"
  escape          | "A narrow escape"
  caught          | "Caught"
}

pub data Entry { when: Text, outcome: Outcome, story: Text, figures: Text }

table outcome_of(verdict: Verdict, is_fatal: Bool) -> Outcome {
  :unseen      | _     => :unseen
  :second_look | _     => :second_look
  :dive        | false => :escape
  :dive        | true  => :caught
}

pub fn entry_for(pass: Pass, is_fatal: Bool) -> Entry {
  // The headline and the figures are the hawk's own.
  spec verdict = pass.sight.verdict()
  claim (result.outcome == :unseen) == (verdict == :unseen)
  claim (result.outcome == :second_look) == (verdict == :second_look)
  claim (result.outcome == :caught) == (verdict == :dive and is_fatal)
  claim result.figures
    == "{pass.sight.glare()} of {pass.sight.exposed_count()} exposed patches stood out"

  sight = pass.sight
  outcome = outcome_of(sight.verdict(), is_fatal)
  endings = endings_for(outcome)
  Entry {
    when: "{date(day_of(pass.rest))}, {time_of(pass.rest).name}",
    outcome,
    story: "{opening(sight)} {endings[pass.rest / 4 % endings.size]}",
    figures: "{sight.glare()} of {sight.exposed_count()} exposed patches stood out",
  }
}

data Fur { part: Part, is_white: Bool }

fn Fur.name(self) -> Text { "{if @is_white { "white" } else { "brown" }} {@part.name}" }

// The fur that has the most patches that pass a test, such as her white ears.
fn most_of(sight: Sight, is_counted: fn(PatchNumber) -> Bool) -> Fur? {
  var counts = Map<Fur, Int>()
  for i in 0..patch_count {
    if is_counted(i) {
      counts.get_or_insert(Fur { part: patches[i].part, is_white: sight.coat.is_white(i) }, 0) += 1
    }
  }

  counts.keys().max_by(fur => counts.get(fur) else 0)
}

fn opening(sight: Sight) -> Text {
  shelter = sight.place.shelter
  giveaway = most_of(sight, patch => sight.stands_out(patch))
  if giveaway is some(fur) and sight.verdict() != :unseen {
    ground = if fur.is_white { "bare earth" } else { "snow" }
    return "I lay {shelter.place}, but my {fur.name()} showed against the {ground}."
  }

  if most_of(sight, patch => sight.is_saved_by_shelter(patch)) is some(fur) {
    return "The {shelter.title.lower_ascii()} hid my {fur.name()}."
  }

  match giveaway {
    some(_) => "I lay {shelter.place}, very nearly the color of the ground."
    none => "I lay {shelter.place}, the very color of the ground."
  }
}

// Hawks come about four rests apart, so they take these in turn.
fn endings_for(outcome: Outcome) -> List<Text> {
  match outcome {
    :unseen => [
      "The hawk slid by without a wingbeat.",
      "A shadow crossed me and went on.",
      "The hawk never turned its head.",
      "I watched the hawk all the way over the ridge.",
      "The hawk was looking for some other hare.",
    ]
    :second_look => [
      "The hawk came round again, and I didn't breathe.",
      "The hawk hung over me a long while before it gave up.",
      "The hawk dipped a wing, stared, and thought better of it.",
    ]
    :escape => [
      "The hawk dropped, and I felt its wings as I ran.",
      "I jinked once, and the talons closed on a tuft of fur.",
      "I heard the air tear, and ran until my heart hurt.",
      "The hawk struck the ground where I had been.",
    ]
    :caught => ["I had no running left in me."]
  }
}
