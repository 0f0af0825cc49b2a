// Opening the page on a game, playing it and reading it back, for the page's tests.
import json
import test_tabs { BrowserTab, becomes_true, css, open_blank_tab, open_tab, wait }

import ./rules/calendar
import ./rules/players { Player, run_until }
import ./rules/workshop { Workshop }

// At four frames a second, a test can afford to play for decades.
pub fn open_game() -> BrowserTab {
  tab = open_tab("/")
  tab.set_frame_rate(4)
  tab
}

pub fn text(tab: BrowserTab, selector: Str) -> Text { tab.texts(css(selector)).join(" | ") }

// Plays at the top speed until the date shows, and pauses there. Each time that the clock stops by
// itself, it waits a second, so that Play and Accept will work.
pub fn play_until(tab: BrowserTab, date: Str) {
  tab.click("8×")
  tab.click("Play")
  while text(tab, "#date") != date {
    expect becomes_true(2m, () => text(tab, "#date") == date or tab.is_visible("Play"))
    if text(tab, "#date") != date {
      wait(1s)
      tab.click("Play")
    }
  }

  if tab.is_visible("Pause") { tab.click("Pause") } else { wait(1s) }
}

// Waits for the last stop's message to go, plays until the clock stops, and returns the date.
pub fn play_to_next_stop(tab: BrowserTab) -> Text {
  wait(6s)
  tab.click("Play")
  expect becomes_true(2m, () => text(tab, ".play") == "Play")
  text(tab, "#date")
}

// Opens the page with this text in its storage, whether or not it can be read.
pub fn open_stored(save: Str, fifth_years: Text? = none) -> BrowserTab {
  tab = open_game()
  if fifth_years is some(kept) { tab.store(:local, "checkpoints", kept) }
  tab.store(:local, "workshop", save)
  tab.reload()
  tab
}

// Opens the page on a game that has been saved part of the way through.
pub fn open_saved(shop: Workshop) -> BrowserTab { open_stored(json.encode(shop)) }

// Buttons are taller on a touch screen.
pub fn open_on_touch_screen(shop: Workshop, width: Int, height: Int) -> BrowserTab {
  tab = open_blank_tab()
  tab.add_touch_screen()
  tab.resize(width, height)
  tab.store(:local, "workshop", json.encode(shop))
  tab.visit("/")
  tab
}

// What's stored for these fifth years of a game with no decisions.
pub fn fifth_years_for(years: [Int]) -> Text {
  json.encode(years.map(year => Player {}.play_until(year)))
}

// Opens the page at the end of that game, in 1896.
pub fn open_ending() -> BrowserTab {
  save = json.encode(Player {}.play_until(1896))
  open_stored(save, fifth_years: fifth_years_for([1885, 1890, 1895]))
}

// Opens this player's game, and leaves it running at 1× about a tenth of a second before the tick.
pub fn play_up_to(player: Player, tick: Int) -> BrowserTab {
  var shop = player.play_until(calendar.year_at(tick - 1))
  player.decide(edit shop)
  run_until(edit shop, tick - 2)
  tab = open_saved(shop)
  tab.set_frame_rate(60)
  tab.click("Play")
  tab
}

pub fn wait_for_date(tab: BrowserTab, date: Str) {
  expect becomes_true(5s, () => text(tab, "#date") == date)
}
