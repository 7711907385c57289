// The kinds of resting place, and what each one hides.
import ./body { Part }

// Snow comes first to high ground and leaves it last.
pub type Height = high | middle | low

pub table Shelter | title: Str   | place: Str           | height: Height {
  boulder         | "Boulder"    | "behind the boulder" | :high
  juniper         | "Juniper"    | "by the juniper"     | :high
  heather         | "Heather"    | "in the heather"     | :middle
  grass           | "Long grass" | "in the long grass"  | :middle
  bracken         | "Bracken"    | "in the bracken"     | :low
  spruce          | "Spruce"     | "under the spruce"   | :low
}

// The high shelters show mostly what whitens first, and the low ones what whitens last. That's why
// a half-changed coat can suit a half-white hill.
pub table exposes(shelter: Shelter, part: Part) -> Bool {
  :boulder | :ears or :face                   => true
  :juniper | :ears or :feet or :face or :rump => true
  :heather | :ears or :rump or :back          => true
  :grass   | :ears or :face or :back          => true
  :bracken | :flanks or :back                 => true
  :spruce  | :feet or :rump or :flanks        => true
  _        | _                                => false
}

// No shelter hides everything or nothing, and no two hide the same parts.
claim every shelter: Shelter {
  (any part: Part { exposes(shelter, part) }) and (any part: Part { not exposes(shelter, part) })
}

claim every a: Shelter {
  every b: Shelter {
    a == b or any part: Part { exposes(a, part) != exposes(b, part) }
  }
}

pub fn Shelter.exposed_parts(self) -> List<Part> { Part.all.filter(part => exposes(self, part)) }
