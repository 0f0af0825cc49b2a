// What happens when the saved game can't be read.
import test_tabs { BrowserTab, css, wait }

import ./playing { open_game, play_until, text }

with test_tabs

const message = "The saved game couldn't be read"

fn question(tab: BrowserTab) -> Text { text(tab, ".lost-save h2, .lost-save button") }

fn cut_the_save_off(tab: BrowserTab) {
  whole = tab.stored(:local, "workshop") else panic("nothing was saved")
  tab.store(:local, "workshop", whole[..200])
}

test "a save that's cut off is owned up to, and the game can go on from the last fifth year" {
  set_time_limit(120s)
  tab = open_game()
  play_until(tab, "Spring 1891")
  cut_the_save_off(tab)
  for _ in 0..2 {
    tab.reload()
    expect question(tab) == "{message} | Start afresh | Go on from 1890"
  }

  tab.click("Go on from 1890")
  wait(10s)
  expect text(tab, "#date, #purse, .play") == "Spring 1890 | £862 | Play" and question(tab) == ""
  tab.reload()
  expect text(tab, "#date, #purse, .play") == "Spring 1890 | £862 | Play" and question(tab) == ""
}

test "before the first fifth year, only a fresh start is offered" {
  tab = open_game()
  play_until(tab, "Spring 1882")
  cut_the_save_off(tab)
  tab.reload()
  expect question(tab) == "{message} | Start afresh"
  tab.click("Start afresh")
  expect text(tab, "#date, #purse") == "Spring 1880 | £120" and question(tab) == ""
  tab.reload()
  expect text(tab, "#date, #purse") == "Spring 1880 | £120" and question(tab) == ""
}

test "a first visit gets no message" {
  tab = open_game()
  expect tab.count(css("dialog")) == 0
  tab.reload()
  expect tab.count(css("dialog")) == 0
}
