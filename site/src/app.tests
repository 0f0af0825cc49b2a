import test_tabs { css, wait }

import ./playing { open_game, text }

with test_tabs

test "the clock waits for Play, and a season takes four seconds" {
  tab = open_game()
  wait(10s)
  expect text(tab, "#date") == "Spring 1880" and text(tab, "#purse") == "£120"
  tab.click("Play")
  wait(5s)
  expect text(tab, "#date") == "Summer 1880"
  tab.click("Pause")
  wait(10s)
  expect text(tab, "#date") == "Summer 1880"
}

test "at the top speed a year takes two seconds" {
  tab = open_game()
  tab.click("8×")
  tab.click("Play")
  wait(4300ms)
  expect text(tab, "#date") == "Spring 1882"
}

test "each pile has as many socks drawn as it says, all through a year" {
  tab = open_game()
  expect text(tab, ".knowers") == "8 know how | 8 know how | 3 know how | 8 know how | 5 know how"
  expect tab.count(css(".heap .sock")) == 40
  tab.click("Play")
  for _ in 0..16 {
    wait(1s)
    for step in Step.all {
      drawn = tab.count(css("#bench-{step.name} .heap .sock"))
      expect text(tab, "#bench-{step.name} .waiting b") == "{drawn}"
      expect tab.count(css("#bench-{step.name} .heap .piece")) == drawn * Int(step)
    }
  }
}
