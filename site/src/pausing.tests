// Which presses start the clock, when it has only just stopped or a key is held.
import test_tabs { BrowserTab, css, wait }

import ./playing { open_game, play_up_to, text, wait_for_date }
import ./pressing {
  Means, Surprise, bring_about, each_timing, hold, let_go, open_before, press_after,
}
import ./rules/calendar { start_of }
import ./rules/players { Player, winter_of }

with test_tabs

fn open_before_last_winter() -> BrowserTab {
  tab = play_up_to(Player { accepts: [:school] }, winter_of(1888))
  tab.click("8×")
  expect text(tab, "#date, .play") == "Autumn 1888 | Pause"
  tab
}

fn check_it_is_still_winter(tab: BrowserTab) {
  wait(5s)
  expect text(tab, "#date, #purse, .play") == "Winter 1888 | £1,097 | Play"
  expect text(tab, ".order .snag") == "Due this winter, with 12 pairs missing."
}

test "Pause doesn't start a clock that stops by itself during the press" {
  tab = open_before_last_winter()
  hold(tab, "Pause", :mouse)
  wait(150ms)
  expect text(tab, "#date, .play") == "Winter 1888 | Play"
  let_go(tab, :mouse)
  check_it_is_still_winter(tab)
}

test "Play or P starts the clock a second after it stops by itself, but not a fifth of one after" {
  tab = open_before_last_winter()
  is_by_key = each(false, true)
  is_too_soon = each(true, false)
  wait_for_date(tab, "Winter 1888")
  wait(if is_too_soon { 200ms } else { 1s })
  if is_by_key { tab.press("p") } else { tab.click("Play") }
  if is_too_soon { check_it_is_still_winter(tab) } else { wait_for_date(tab, "Spring 1889") }
}

test "holding P is one press, and Play works at once after the player's own Pause" {
  tab = open_game()
  tab.key_down("p")
  for _ in 0..5 {
    wait(100ms)
    tab.key_repeat("p")
    expect text(tab, ".play") == "Pause"
  }

  tab.key_up("p")
  tab.click("Pause")
  wait(100ms)
  tab.click("Play")
  wait(5s)
  expect text(tab, "#date, .play") == "Summer 1880 | Pause"
}

// All that stops the clock without the player's asking, apart from the story's end.
fn each_cause() -> Surprise {
  each(Surprise.stop_for_trouble, :offer_on_its_own, :stop_for_last_winter, :stop_for_another_tab)
}

test "whatever stops the clock, a press starts it just if it began half a second later" {
  set_time_limit(120s)
  timing = each_timing()
  tab = press_after(each_cause(), css(".play"), each(Means.mouse, :space, :enter, :p), timing)
  expect text(tab, ".play") == if timing.counts { "Pause" } else { "Play" }
}

test "a finger starts the clock just if it landed half a second after the stop" {
  set_time_limit(120s)
  timing = each_timing()
  tab = press_after(:offer_on_its_own, css(".play"), :finger, timing)
  expect text(tab, ".play") == if timing.counts { "Pause" } else { "Play" }
}

test "whatever stops the clock, a press that had already begun doesn't start it" {
  set_time_limit(120s)
  cause = each_cause()
  means = each(Means.mouse, :space)
  tab = open_before(cause)
  hold(tab, "Pause", means)
  bring_about(tab, cause)
  wait(1s)
  let_go(tab, means)
  expect text(tab, ".play") == "Play"
}

test "any key that's held is one press" {
  tab = open_game()
  tab.focus("Play")
  key = each("p", "space", "enter", "2")
  tab.key_down(key)
  tab.click("8×")
  tab.focus(css(".play"))
  before = text(tab, ".play, .controls [aria-pressed=true]")
  for _ in 0..3 {
    wait(250ms)
    tab.key_repeat(key)
    expect text(tab, ".play, .controls [aria-pressed=true]") == before
  }
}
