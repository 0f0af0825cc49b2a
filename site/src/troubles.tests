// What the page says when several troubles stop the clock at once.
import test_tabs { BrowserTab, becomes_true, css, open_tab, wait }

import ./measuring { is_inside }
import ./playing { open_game, open_saved, play_to_next_stop, play_until, text, wait_for_date }
import ./rules/calendar { start_of }
import ./rules/names { hannah }
import ./rules/players { Player, run_until }

with test_tabs

const advice = "#advice :is(b, span)"
const heels = "Socks are waiting at the heel, and nobody will take them."
const retirement = "When Hannah retires in 1896, nobody will know how to turn a heel."
const debt = "The workshop is deep in debt. The bank will shut it if it owes over £250."

fn named_in(tab: BrowserTab, selector: Str) -> List<Text> {
  words = tab.texts(css(selector)).join(" ")
  [retirement, heels, debt]
    .filter(trouble => words.contains(trouble))
    .map(trouble => trouble.text())
}

fn check_named(tab: BrowserTab, troubles: List<Text>) {
  expect named_in(tab, ".toast") == troubles
  wait(10s)
  expect named_in(tab, advice) == troubles
}

test "a stop names both a retirement and the debt, before the bank shuts the workshop" {
  set_time_limit(120s)
  tab = open_saved(Player {}.play_until(1885))
  for control in ["Buy the treadle seamer for £110", "Post Hannah to toes", "8×"] {
    tab.click(control)
  }

  expect play_to_next_stop(tab) == "Spring 1891" and text(tab, "#purse") == "£199"
  check_named(tab, [heels])
  expect play_to_next_stop(tab) == "Spring 1892" and text(tab, "#purse") == "−£166"
  check_named(tab, [retirement, debt])
  expect play_to_next_stop(tab) == "Summer 1892" and text(tab, "#purse") == "−£264"
  expect text(tab, "#ending-title") == "The bank shuts the door"
}

test "a stop names the debt beside a trouble that it's repeating" {
  tab = open_game()
  for name in ["Martha", "Agnes", "Hannah"] { tab.click("Post {name} to legs") }
  expect play_to_next_stop(tab) == "Summer 1880" and text(tab, "#purse") == "£177"
  check_named(tab, [heels])
  expect play_to_next_stop(tab) == "Spring 1881"
  expect play_to_next_stop(tab) == "Winter 1881" and text(tab, "#purse") == "−£174"
  check_named(tab, [heels, debt])
  expect play_to_next_stop(tab) == "Spring 1882" and text(tab, "#purse") == "−£270"
  expect text(tab, "#ending-title") == "The bank shuts the door"
}

test "an order's last winter and a trouble each get a message, and one press starts the clock" {
  set_time_limit(120s)
  tab = open_game()
  play_until(tab, "Spring 1884")
  tab.click("Accept")
  play_until(tab, "Autumn 1888")
  expect text(tab, "#purse") == "£1,121"
  for name in ["Agnes", "Hannah"] { tab.click("Post {name} to legs") }
  expect play_to_next_stop(tab) == "Winter 1888" and text(tab, "#purse") == "£1,133"
  expect tab.texts(css(".toast")).map(message => message.replace(" ×", "")) == [
    "The clock has stopped. The school's order is due this winter, with 11 pairs missing and a forfeit of £440.",
    "The clock has stopped. {heels}",
  ]

  wait(1s)
  tab.click("Play")
  expect text(tab, ".play") == "Pause"
}

// The first test's game, opened so late that the heels are due a stop too.
fn stop_for_all_three() -> BrowserTab {
  var shop = Player {}.play_until(1885)
  shop.buy(:toe)
  shop.assign(hannah, :toe)
  run_until(edit shop, start_of(1892) - 2)
  tab = open_saved(shop)
  tab.click("Play")
  wait_for_date(tab, "Spring 1892")
  tab
}

test "the troubles can be read until the player goes on or decides something" {
  tab = stop_for_all_three()
  check_named(tab, [retirement, heels, debt])
  for control in ["3×", "Ledger", "How to play", "Back to the workshop"] { tab.click(control) }
  tab.press_in("Buy the treadle ribber for £100", "enter")
  expect named_in(tab, advice) == [retirement, heels, debt]
  tab.reload()
  expect named_in(tab, advice) == [retirement, heels, debt]
  tab.click("Apprentice Edith to heels")
  expect named_in(tab, advice) == [heels]
}

test "three troubles fit where the advice was, so nothing is hidden and nothing moves" {
  set_time_limit(120s)
  (tab, calm) = (stop_for_all_three(), open_tab("/", browser: "another"))
  for width in [320, 390, 640, 1041, 1280] {
    for sized in [tab, calm] { sized.resize(width, 800) }
    (box, words) = (tab.bounding_box(css("#advice")), tab.bounding_box(css("#advice p")))
    expect is_inside(words, box)
    expect tab.bounding_box(css(".room")).y == calm.bounding_box(css(".room")).y
  }
}
