// What the page's tests share.
import json
import test_tabs { BrowserTab, becomes_true, css, open_tab, wait }

import ./rules/players { Player }
import ./rules/workshop { Workshop }

// At four frames a second, a test can afford to play for decades.
pub fn open_game() -> BrowserTab {
  tab = open_tab("/")
  tab.set_frame_rate(4)
  tab
}

pub fn text(tab: BrowserTab, selector: Str) -> Text { tab.texts(css(selector)).join(" | ") }

// Plays at the top speed until the date shows, and pauses there. It takes no notice of alarms.
pub fn play_until(tab: BrowserTab, date: Str) {
  tab.click("8×")
  tab.click("Play")
  while text(tab, "#date") != date {
    expect becomes_true(2m, () => text(tab, "#date") == date or tab.is_visible("Play"))
    if text(tab, "#date") != date { tab.click("Play") }
  }

  if tab.is_visible("Pause") { tab.click("Pause") }
}

// Opens the page on a game that has been saved part of the way through.
pub fn open_saved(shop: Workshop) -> BrowserTab {
  tab = open_game()
  tab.store(:local, "workshop", json.encode(shop))
  tab.reload()
  tab
}

// What's stored for these fifth years of a game with no decisions.
pub fn checkpoints_for(years: [Int]) -> Text {
  json.encode(years.map(year => Player {}.play_until(year)))
}

// Opens the page at the end of that game, in 1896.
pub fn open_ending() -> BrowserTab {
  tab = open_saved(Player {}.play_until(1896))
  tab.store(:local, "checkpoints", checkpoints_for([1885, 1890, 1895]))
  tab
}
