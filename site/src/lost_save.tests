// What happens when the saved game can't be read.
import json
import test_tabs { BrowserTab, css, wait }

import ./playing { checkpoints_for, open_game, play_until, text }
import ./rules/players { Player }

with test_tabs

const message = "The saved game couldn't be read"

fn question(tab: BrowserTab) -> Text { text(tab, ".lost-save h2, .lost-save button") }

fn cut_the_save_off(tab: BrowserTab) {
  whole = tab.stored(:local, "workshop") else panic("nothing was saved")
  tab.store(:local, "workshop", whole[..200])
}

test "a save that's cut off is owned up to, and the game can go on from the last fifth year" {
  set_time_limit(120s)
  tab = open_game()
  play_until(tab, "Spring 1891")
  cut_the_save_off(tab)
  for _ in 0..2 {
    tab.reload()
    expect question(tab) == "{message} | Start afresh | Go on from 1890"
  }

  tab.click("Go on from 1890")
  wait(10s)
  expect text(tab, "#date, #purse, .play") == "Spring 1890 | £862 | Play" and question(tab) == ""
  tab.reload()
  expect text(tab, "#date, #purse, .play") == "Spring 1890 | £862 | Play" and question(tab) == ""
}

test "before the first fifth year, only a fresh start is offered" {
  tab = open_game()
  play_until(tab, "Spring 1882")
  cut_the_save_off(tab)
  tab.reload()
  expect question(tab) == "{message} | Start afresh"
  tab.click("Start afresh")
  expect text(tab, "#date, #purse") == "Spring 1880 | £120" and question(tab) == ""
  tab.reload()
  expect text(tab, "#date, #purse") == "Spring 1880 | £120" and question(tab) == ""
}

test "a first visit gets no message" {
  tab = open_game()
  expect tab.count(css("dialog")) == 0
  tab.reload()
  expect tab.count(css("dialog")) == 0
}

type Damage = cut_off(u16) | start_missing(u16) | breaks_a_rule | another_shape

fn damaged(damage: Damage) -> Text {
  whole_save = json.encode(Player {}.play_until(1891))
  match damage {
    :cut_off(at) => whole_save[..Int(at) % whole_save.size]
    :start_missing(at) => whole_save[1 + Int(at) % whole_save.size..]
    :breaks_a_rule => whole_save.replace(`"pairs_made":`, `"pairs_made":1`)
    :another_shape => `{"version":2}`
  }
}

// What someone might do instead of choosing.
type Dither = press_play | press_escape | wait | reload | open_another_tab

test "however the save is damaged, nothing runs or is overwritten until the player chooses" (
  damage: Damage,
  has_fifth_years: Bool,
  dithers: [Dither; 4],
) {
  set_time_limit(120s)
  save = damaged(damage)
  kept = if has_fifth_years { checkpoints_for([1885, 1890]) } else { "[]" }
  offers = if has_fifth_years { "Start afresh | Go on from 1890" } else { "Start afresh" }
  tab = open_game()
  tab.store(:local, "checkpoints", kept)
  tab.store(:local, "workshop", save)
  tab.reload()
  for dither in dithers {
    match dither {
      :press_play => tab.press("p")
      :press_escape => tab.press("escape")
      :wait => wait(5s)
      :reload => tab.reload()
      :open_another_tab => open_game().close()
    }

    expect question(tab) == "{message} | {offers}"
    expect text(tab, "#date, .play") == "Spring 1880 | Play"
    expect tab.stored(:local, "workshop") == save and tab.stored(:local, "checkpoints") == kept
  }
}
