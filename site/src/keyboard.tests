// What someone with only a keyboard can find out.
import test_tabs { css, wait }

import ./playing { open_game, text }

with test_tabs

test "the keyboard finds what a machine does before it can be afforded, and what fancy socks cost" {
  set_time_limit(120s)
  tab = open_game()
  var tips = List<Text>()
  for _ in 0..16 {
    tab.press("tab")
    wait(1s)
    tips.push(text(tab, "[role=tooltip]"))
  }

  expect tips.any(tip => tip.starts_with("Does 40 legs a year"))
  expect tips.has("A fancy leg takes twice as long, and most frames can't knit one.")
}
