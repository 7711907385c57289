import test_tabs { css, open_tab }
import ../helpers { begun, molt_for, shade_at, text_of }

with test_tabs

test "the round is listed from the top of the hill down" {
  tab = open_tab("/")
  expect text_of(tab, ".places p") == "Boulder noon | Long grass morning | Spruce evening"
  expect text_of(tab, ".shows")
    == "Shows ears, face | Shows ears, face, back | Shows feet, rump, flanks"
  expect text_of(tab, ".settles") == "Whitens at 3–8 cm | Whitens at 9–14 cm | Whitens at 16–21 cm"
  expect text_of(tab, ".places [aria-current=true] p") == "Long grass morning"
}

test "an upright phone says when each place whitens" {
  tab = open_tab("/")
  tab.resize(320, 568)
  expect ["3–8", "9–14", "16–21"].all(depths => tab.is_visible("Whitens at {depths} cm"))
  expect not tab.overflows_horizontally(css(".places"))
}

test "on bare ground, each place counts just the white fur that it shows" {
  tab = begun()

  // This whitens her six patches of ears and one of her feet.
  molt_for(tab, 3s)
  expect text_of(tab, ".advice small") == "6 stand out | 6 stand out | 1 stands out"
  expect text_of(tab, ".advice strong") == "Risky | Risky | Hidden"
  expect text_of(tab, ".places [aria-current=true] p") == "Boulder noon"

  // Now all of her ears, feet and face are white, and one patch of her rump.
  molt_for(tab, 4s)
  expect text_of(tab, ".advice small") == "12 stand out | 12 stand out | 5 stand out"
  expect text_of(tab, ".advice strong") == "Danger | Danger | Risky"

  // Her cheek is marked in the picture of the boulder, and is behind the spruce in the last one.
  expect shade_at(tab, ".places li:first-child canvas", 0.76, 0.515) == :marked
  expect shade_at(tab, ".places li:last-child canvas", 0.76, 0.515) == :other
}
