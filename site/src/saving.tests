// Reloading, a second tab, and going back to an earlier year.
import json
import test_tabs { BrowserTab, css, wait }

import ./playing { open_ending, open_game, open_saved, open_stored, play_until, text }
import ./rules/names { agnes, jonas, martha, polly, tom }
import ./rules/players { Player }
import ./rules/workshop { Workshop }

with test_tabs

test "a workshop reads back just as it was saved" {
  shop = Player { heel_turners: 5, best_mark: 3 }.play_until(each(1880, 1883, 1930))
  expect json.try_decode<Workshop>(json.encode(shop)) == shop
}

// This was saved when every heir arrived at 30. Martha's cuff had faded to 14.
const save_before_faded_heirs: Str = embed "save_before_faded_heirs.json"

test "a game from before heirs could arrive with faded skills opens as it was saved" {
  tab = open_stored(save_before_faded_heirs)
  expect text(tab, "#date, #seat-0 .figure") == "Spring 1886 | 30 | 30 | learn | 30 | 30"
}

fn open_as_game_or_fifth_year(save: Str, year: Int) -> BrowserTab {
  is_fifth_year = each(false, true)
  tab = open_stored(if is_fifth_year { "" } else { save }, fifth_years: "[{save}]")
  if is_fifth_year { tab.click("Go on from {year}") }
  tab
}

// This was saved before there were orders, in a game with no decisions.
const save_before_orders: Str = embed "save_before_orders.json"

test "a game or a fifth year from before orders opens as it was saved, with nothing accepted" {
  expect json.try_decode<Workshop>(save_before_orders) == played_to_summer_1885()

  tab = open_as_game_or_fifth_year(save_before_orders, 1885)
  expect text(tab, "#date, #purse, #orders h2")
    == "Summer 1885 | £526 | The Hall: 6 pairs of hand-knitted fancy heather at £120 each"
  expect tab.count(css(".order")) == 0
  tab.click("Ledger")
  for column in [8, 9] {
    expect tab.texts(css("tbody td:nth-child({column})")) == ["£0", "£0", "£0", "£0", "£0"]
  }
}

fn played_to_summer_1885() -> Workshop {
  var shop = Player {}.play_until(1885)
  Player {}.play_season(edit shop)
  shop
}

// This was saved in Summer 1887, before the mill took orders, with the school's accepted.
const save_before_mill: Str = embed "save_before_mill.json"

test "a game or a fifth year from before the mill opens with its order as it was, and can use it" {
  var shop = Player { accepts: [:school] }.play_until(1887)
  Player {}.play_season(edit shop)
  expect json.try_decode<Workshop>(save_before_mill) == shop

  tab = open_as_game_or_fifth_year(save_before_mill, 1887)
  expect text(tab, "#date") == "Summer 1887"
  expect tab.is_visible("26 of 60 delivered · Due end of 1888 · Forfeit £1,360")
  tab.click("Send 5 pairs to the mill for £100")
  expect tab.is_visible("31 of 60 delivered, 5 by the mill · Due end of 1888 · Forfeit £1,160")
  expect text(tab, "#purse") == "£{shop.books.purse - 100}"
}

// This was saved in Spring 1890, after a year that paid for a machine, the mill and a forfeit.
const save_with_every_cost: Str = embed "save_with_every_cost.json"

test "a game or a fifth year with every kind of cost opens, and is written back unchanged" {
  expect json.encode(json.decode<Workshop>(save_with_every_cost)) == save_with_every_cost.trim()

  tab = open_as_game_or_fifth_year(save_with_every_cost, 1890)
  tab.click("Ledger")
  expect tab.texts(css("tbody td"))[10..20].join(" ")
    == "1888 14 0 £560 £56 £384 £102 £100 £80 −£162"
}

// Jonas can't turn a heel, and Agnes is teaching Tom.
test "a save isn't read if an apprentice's teacher lacks the skill, or has another apprentice" {
  var shop = Workshop()
  for pupil in [polly, tom] { shop.assign(pupil, :heel) }
  whole = json.encode(shop)
  forged = whole.replace("\"teacher\":{martha}", "\"teacher\":{each(jonas, agnes)}")
  expect json.try_decode<Workshop>(whole) == shop
  expect json.try_decode<Workshop>(forged) is none
}

test "a reload brings back the same workshop, paused" {
  tab = open_game()
  tab.click("Buy the treadle ribber for £100")
  tab.click("Apprentice Polly to heels")
  tab.click("Play")
  wait(6s)
  tab.click("Pause")
  before = text(tab, "#date, #purse, .waiting, .slate, #stall header")
  tab.reload()
  wait(5s)
  expect text(tab, "#date, #purse, .waiting, .slate, #stall header") == before
  expect text(tab, "#date") == "Summer 1880"
}

test "a game that's left running is saved each season" {
  tab = open_game()
  tab.click("Play")
  wait(9s)
  tab.reload()
  expect text(tab, "#date") == "Autumn 1880"
}

test "a save that's damaged, or breaks a rule, gives a new workshop once the player agrees" {
  whole = json.encode(Player {}.play_until(1882))
  forged = whole.replace(`"pairs_made":26`, `"pairs_made":27`)
  expect forged != whole

  tab = open_stored(each(whole[..200].text(), forged))
  tab.click("Start afresh")
  expect text(tab, "#date, #purse") == "Spring 1880 | £120"
}

test "two tabs keep one game, and the one that isn't being played stops its clock" {
  (first, second) = (open_game(), open_game())
  first.click("Play")
  wait(5s)
  expect text(second, "#date") == "Summer 1880"
  second.click("Apprentice Polly to heels")
  wait(10s)
  expect text(first, "#seat-7 .duty") == "Taught by Martha"
  expect text(first, "#date") == "Summer 1880" and first.is_visible("Play")
}

test "a question is withdrawn when another tab replaces the game that it was about" {
  first = open_ending()
  second = open_game()
  first.click(each("Start again in 1880", "Go back to 1885"))
  expect first.count(css(".confirm")) == 1
  second.click("Go back to 1890")
  second.click("Go back")
  expect first.count(css(".confirm")) == 0 and text(first, "#date") == "Spring 1890"
}

test "after losing the heel, you can go back a few years and save it" {
  set_time_limit(120s)
  tab = open_saved(Player {}.play_until(1889))
  play_until(tab, "Spring 1896")
  tab.reload()
  expect text(tab, ".ending footer button") == "Look round | Go back to 1890 | Start again in 1880"
  tab.click("Go back to 1890")
  tab.click("Go back")
  tab.reload()
  expect text(tab, "#date") == "Spring 1890"
  tab.click("Apprentice Edith to heels")
  play_until(tab, "Summer 1896")
  expect tab.count(css(".ending")) == 0 and text(tab, "#bench-heel .knowers") == "1 knows how"
}

test "going back undoes that spring's decisions, and keeps the speed until a reload" {
  set_time_limit(120s)
  seamer = "Buy the treadle seamer for £110"
  tab = open_game()
  play_until(tab, "Spring 1885")
  for control in [seamer, "Post Hannah to toes"] { tab.click(control) }
  play_until(tab, "Summer 1892")
  expect text(tab, "#ending-title, .ending footer button")
    == "The bank shuts the door | Look round | Go back to 1885 | Start again in 1880"

  for button in ["Go back to 1885", "Go back"] { tab.click(button) }
  for speed in ["8×", "1×"] {
    wait(5s)
    expect text(tab, "#date, #purse, .play, #seat-5 .duty")
      == "Spring 1885 | £515 | Play | Takes any job"
    expect not tab.is_disabled(seamer) and text(tab, "#offer h2").starts_with("The Hall")
    expect text(tab, ".controls [aria-pressed=true]") == speed
    tab.reload()
  }
}

test "a workshop that reaches 1930 gets its epilogue" {
  tab = open_saved(Player { heel_turners: 2, mix: 2 }.play_until(1929))
  play_until(tab, "Spring 1930")
  expect text(tab, "#ending-title") == "Making ends meet"
  expect text(tab, ".story").starts_with("Peggy and Stanley can still turn a heel.")
}

test "starting again leaves nothing of the old workshop to go back to" {
  tab = open_saved(Player {}.play_until(1889))
  play_until(tab, "Spring 1890")
  expect tab.stored(:local, "checkpoints") == json.encode([Player {}.play_until(1890)].list())
  tab.click("Start again")
  tab.click("Start afresh")
  expect tab.stored(:local, "checkpoints") == "[]"
}
