// What the page's tests share.
import test_tabs { BrowserTab, css, open_tab, wait }

// At four frames a second, a test can afford to play for decades.
pub fn open_game() -> BrowserTab {
  tab = open_tab("/")
  tab.set_frame_rate(4)
  tab
}

pub fn text(tab: BrowserTab, selector: Str) -> Text { tab.texts(css(selector)).join(" | ") }
