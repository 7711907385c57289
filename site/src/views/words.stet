// The words that the forecast, the daily round and the trial share.
import ../rules/hawk { Verdict }

pub table advice_for(verdict: Verdict) -> Str {
  :unseen      => "Hidden"
  :second_look => "Risky"
  :dive        => "Danger"
}

pub fn span(low: Int, high: Int) -> Text {
  if low == high { "{low}" } else { "{low}–{high}" }
}

// Says how many patches stand out.
pub fn standing_out(fewest: Int, most: Int) -> Text {
  if fewest == 1 and most == 1 { "1 stands out" } else { "{span(fewest, most)} stand out" }
}

expect [(0, 0), (1, 1), (0, 1), (1, 12)].map(((fewest, most)) => standing_out(fewest, most))
  == ["0 stand out", "1 stands out", "0–1 stand out", "1–12 stand out"]
