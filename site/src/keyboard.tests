// What someone with only a keyboard can find out.
import test_tabs { css, wait }

import ./playing { open_game, open_saved, text }
import ./rules/players { Player }

with test_tabs

test "the keyboard finds what a machine does before it can be afforded, and what fancy socks cost" {
  set_time_limit(120s)
  tab = open_game()
  var tips = List<Text>()
  for _ in 0..16 {
    tab.press("tab")
    wait(1s)
    tips.push(text(tab, "[role=tooltip]"))
  }

  expect tips.any(tip => tip.starts_with("Does 40 legs a year"))
  expect tips.has("A fancy leg takes twice as long, and most frames can't knit one.")
}

test "Tab reaches everything that has a tooltip" {
  set_time_limit(120s)
  tab = open_saved(Player { heel_turners: 5, best_mark: 3 }.play_until(each(1880, 1896, 1915)))
  var reached = 0
  while tab.count(css(".records :focus")) == 0 {
    tab.press("tab")
    reached += tab.count(css("[data-tip]:focus"))
  }

  expect reached == tab.count(css("[data-tip]"))
}

test "pressing Enter on a machine that can't be afforded buys nothing" {
  tab = open_game()
  tab.focus("Buy the treadle frame for £260")
  tab.press("enter")
  expect text(tab, "#purse") == "£120" and tab.count(css(".mark-1")) == 0
}
