// How a game ends, and begins again.
import test_tabs { css, wait }

import ./playing { open_game, play_until, text }

with test_tabs

test "with no apprentices the story ends in 1896, and nothing more can be done but start again" {
  set_time_limit(120s)
  tab = open_game()
  play_until(tab, "Spring 1896")
  expect text(tab, "#ending-title") == "Nobody can turn a heel"
  waiting = text(tab, "#bench-heel .waiting b")
  expect text(tab, ".story")
    == "Hannah Metcalfe was the last who knew. "
      + "The workshop closed with {waiting} socks still waiting for a heel."
  pairs = text(tab, "#pairs-sold").replace(" pairs sold", "")
  expect text(tab, ".ending dd") == "1896 | {text(tab, "#purse")} | {pairs} | 4 of 5"

  tab.click("Look round")
  expect text(tab, "#bench-heel .knowers") == "A lost art"
  for control in ["Play", "Apprentice Edith to heels", "Buy the treadle ribber for £100", "All"] {
    expect tab.is_disabled(control)
  }

  tab.click("How it ended")
  tab.click("Start again in 1880")
  wait(10s)
  expect text(tab, "#date") == "Spring 1880" and text(tab, "#purse") == "£120"
  expect tab.count(css(".ending")) == 0 and tab.count(css(".heap .sock")) == 40
  expect text(tab, "#seat-0 h3") == "Martha Alderson"
}

test "a workshop whose heel turners are all posted away goes bankrupt" {
  tab = open_game()
  for name in ["Martha", "Agnes", "Hannah"] { tab.click("Post {name} to legs") }
  tab.click("8×")
  for _ in 0..6 {
    if tab.count(css(".ending")) == 0 { tab.click("Play") }
    wait(4s)
  }

  expect text(tab, "#ending-title") == "The bank shuts the door"
}

test "starting again in the middle of a game asks first" {
  tab = open_game()
  tab.click("Buy the treadle ribber for £100")
  tab.click("Start again")
  tab.press("escape")
  expect text(tab, "#purse") == "£20"
  tab.click("Start again")
  tab.click("Start afresh")
  expect text(tab, "#purse") == "£120" and tab.count(css(".mark-1")) == 0
}
