import test_tabs { BrowserTab, css, open_tab }

// Opens a hillside and begins. At four frames a second, each frame is exactly five ticks.
pub fn begun(address: Str = "/") -> BrowserTab {
  tab = open_tab(address)
  tab.set_frame_rate(4)
  tab.click("Begin the autumn")
  tab
}

pub fn text_of(tab: BrowserTab, selector: Str) -> Text { tab.texts(css(selector)).join(" | ") }

pub fn white_count(tab: BrowserTab) -> Int {
  text_of(tab, "#white-count").cut(' ').0.to_int() else panic("the count isn't a number")
}
