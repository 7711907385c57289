import test_tabs { css, open_tab, wait }
import ./helpers { opened, text_of, white_count }

with test_tabs

test "a link picks the hillside, and can be copied for a friend" {
  tab = open_tab("/?hill=7")
  expect text_of(tab, ".places p") == "Juniper noon | Heather evening | Bracken morning"
  tab.click("Copy a link to hillside 7")
  expect (tab.copied() else "").ends_with("/?hill=7") and tab.count(css(".toast")) == 1
}

test "a link that names no hillside opens the first, and says so" {
  tab = open_tab(each("/?hill=moor", "/?hill=0", "/?hill=1000000"))
  expect text_of(tab, "#share") == "Hillside 1"
  expect text_of(tab, ".notice .warning") == "That link names no hillside, so here's the first."
}

test "going to another hillside, even in mid-molt, starts a new autumn" {
  tab = opened(address: "/?hill=7")
  tab.click("Another hillside")
  expect text_of(tab, "#share") != "Hillside 7" and not tab.address().ends_with("=7")
  tab.click("Begin the autumn")
  tab.key_down("space")
  wait(2s)
  tab.back()
  expect text_of(tab, ".places p") == "Juniper noon | Heather evening | Bracken morning"
  tab.click("Begin the autumn")
  wait(1s)
  expect white_count(tab) == 0
}
