// Which presses start the clock, when it has only just stopped or a key is held.
import test_tabs { BrowserTab, wait }

import ./playing { hold, let_go, open_game, play_up_to, text, wait_for_date }
import ./rules/players { Player, winter_of }

with test_tabs

fn open_before_last_winter() -> BrowserTab {
  tab = play_up_to(Player { accepts: [:school] }, winter_of(1888))
  tab.click("8×")
  expect text(tab, "#date, .play") == "Autumn 1888 | Pause"
  tab
}

fn check_it_is_still_winter(tab: BrowserTab) {
  wait(5s)
  expect text(tab, "#date, #purse, .play") == "Winter 1888 | £1,097 | Play"
  expect text(tab, ".order .trouble") == "Due this winter, with 12 pairs missing."
}

test "Pause doesn't start a clock that stops by itself during the press" {
  tab = open_before_last_winter()
  hold(tab, "Pause", :mouse)
  wait(150ms)
  expect text(tab, "#date, .play") == "Winter 1888 | Play"
  let_go(tab, :mouse)
  check_it_is_still_winter(tab)
}

test "Play or P starts the clock a second after it stops by itself, but not a fifth of one after" {
  tab = open_before_last_winter()
  is_by_key = each(false, true)
  is_too_soon = each(true, false)
  wait_for_date(tab, "Winter 1888")
  wait(if is_too_soon { 200ms } else { 1s })
  if is_by_key { tab.press("p") } else { tab.click("Play") }
  if is_too_soon { check_it_is_still_winter(tab) } else { wait_for_date(tab, "Spring 1889") }
}

test "holding P is one press, and Play works at once after the player's own Pause" {
  tab = open_game()
  tab.key_down("p")
  for _ in 0..5 {
    wait(100ms)
    tab.key_repeat("p")
    expect text(tab, ".play") == "Pause"
  }

  tab.key_up("p")
  tab.click("Pause")
  wait(100ms)
  tab.click("Play")
  wait(5s)
  expect text(tab, "#date, .play") == "Summer 1880 | Pause"
}
