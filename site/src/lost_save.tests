// What happens when the saved game can't be read.
import json
import random
import test_tabs { BrowserTab, css, wait }

import ./playing {
  fifth_years_for, open_ending, open_game, open_saved, open_stored, play_until, text,
}
import ./rules/players { Player }

with test_tabs

const message = "The saved game couldn't be read"

fn question(tab: BrowserTab) -> Text { text(tab, ".lost-save h2, .lost-save button") }

fn cut_the_save_off(tab: BrowserTab) {
  whole = tab.stored(:local, "workshop") else panic("nothing was saved")
  tab.store(:local, "workshop", whole[..200])
}

test "a save that's cut off is owned up to, and the game can go on from the last fifth year" {
  set_time_limit(120s)
  tab = open_game()
  play_until(tab, "Spring 1891")
  cut_the_save_off(tab)
  for _ in 0..2 {
    tab.reload()
    expect question(tab) == "{message} | Start afresh | Go on from 1890"
  }

  tab.click("Go on from 1890")
  wait(10s)
  expect text(tab, "#date, #purse, .play") == "Spring 1890 | £862 | Play" and question(tab) == ""
  tab.reload()
  expect text(tab, "#date, #purse, .play") == "Spring 1890 | £862 | Play" and question(tab) == ""
}

test "before the first fifth year, a fresh start is the only choice" {
  tab = open_game()
  play_until(tab, "Spring 1882")
  cut_the_save_off(tab)
  tab.reload()
  expect question(tab) == "{message} | Start afresh"
  tab.click("Start afresh")
  expect text(tab, "#date, #purse") == "Spring 1880 | £120" and question(tab) == ""
  tab.reload()
  expect text(tab, "#date, #purse") == "Spring 1880 | £120" and question(tab) == ""
}

test "a first visit gets no message" {
  tab = open_game()
  expect tab.count(css("dialog")) == 0
  tab.reload()
  expect tab.count(css("dialog")) == 0
}

test "going on keeps the fifth years, and starting afresh says that it erases them" {
  kept = fifth_years_for([1885, 1890])
  (choice, left) = each(("Go on from 1890", kept[..]), ("Start afresh", "[]"))
  tab = open_stored("", fifth_years: kept)
  expect text(tab, ".lost-save p")
    .ends_with("starting afresh also erases every year to go back to.")
  tab.click(choice)
  expect tab.stored(:local, "checkpoints") == left
}

test "a fifth year that can't be read isn't a choice, and doesn't hide one that can" {
  both = fifth_years_for([1885, 1890])
  (kept, choices) = each(
    (both.replace(`"now":4000`, `"now":-1`), "Start afresh | Go on from 1885"),
    (both.replace(`"now":2000`, `"now":-1`), "Start afresh | Go on from 1890"),
    (both[..200].text(), "Start afresh"),
  )
  expect question(open_stored("", fifth_years: kept)) == "{message} | {choices}"
}

test "a year that the player has gone back from isn't a choice" {
  tab = open_ending()
  tab.click("Go back to 1885")
  tab.click("Go back")
  cut_the_save_off(tab)
  tab.reload()
  expect question(tab) == "{message} | Start afresh | Go on from 1885"
}

test "the player can choose and play on even if storage is full" {
  tab = open_stored("", fifth_years: fifth_years_for([1885]))
  tab.set_storage_full(true)
  (choice, date) = each(("Go on from 1885", "Autumn 1885"), ("Start afresh", "Autumn 1880"))
  tab.click(choice)
  play_until(tab, date)
  expect question(tab) == ""
}

test "a choice in one tab answers for the other too" {
  first = open_stored("", fifth_years: fifth_years_for([1885]))
  second = open_game()
  (choice, date) = each(("Go on from 1885", "Spring 1885"), ("Start afresh", "Spring 1880"))
  second.click(choice)
  expect question(first) == "" and text(first, "#date") == date
}

test "a tab that still has the game saves it as usual, which mends the save" {
  first = open_saved(Player {}.play_until(1882))
  cut_the_save_off(first)
  second = open_game()
  expect question(first) == "" and question(second) == "{message} | Start afresh"
  play_until(first, "Summer 1882")
  expect question(second) == "" and text(second, "#date") == "Summer 1882"
}

const kinds_of_damage = 4

fn damaged_save(seed: u32) -> Text {
  whole = json.encode(Player {}.play_until(1891))
  var rng = random.new(seed)
  match seed % kinds_of_damage {
    0 => whole[..rng.below(whole.size)]
    1 => whole[1 + rng.below(whole.size)..]
    2 => whole.replace(`"pairs_made":`, "\"pairs_made\":{1 + rng.below(9)}")
    else => "\{\"version\":{seed}}"
  }
}

// What someone might do instead of choosing.
type Dither = press_play | press_escape | wait | reload | open_another_tab

test "however the save is damaged, nothing runs or is overwritten until the player chooses" {
  set_time_limit(120s)
  save = damaged_save(u32(each(0..2 * kinds_of_damage)))
  has_fifth_years = each(true, false)
  kept = if has_fifth_years { fifth_years_for([1885, 1890]) } else { "[]" }
  choices = if has_fifth_years { "Start afresh | Go on from 1890" } else { "Start afresh" }
  tab = open_stored(save, fifth_years: kept)
  for dither in Dither.all {
    match dither {
      :press_play => tab.press("p")
      :press_escape => tab.press("escape")
      :wait => wait(5s)
      :reload => tab.reload()
      :open_another_tab => open_game().close()
    }

    expect question(tab) == "{message} | {choices}"
    expect text(tab, "#date, .play") == "Spring 1880 | Play"
    expect tab.stored(:local, "workshop") == save and tab.stored(:local, "checkpoints") == kept
  }
}
