// What the page says when several troubles stop the clock at once.
import test_tabs { BrowserTab, becomes_true, css, wait }

import ./playing { open_game, open_saved, text }
import ./rules/players { Player }

with test_tabs

const heels = "Socks are waiting at the heel, and nobody will take them."
const retirement = "When Hannah retires in 1896, nobody will know how to turn a heel."
const debt = "The workshop is deep in debt. The bank will shut it if it owes over £250."

// Waits for the last stop's message to go, and plays to the next. Returns the date and the purse.
fn go_on(tab: BrowserTab) -> Text {
  wait(6s)
  tab.click("Play")
  expect becomes_true(2m, () => text(tab, ".play") == "Play")
  text(tab, "#date, #purse")
}

fn named_in(tab: BrowserTab, selector: Str) -> List<Text> {
  words = tab.texts(css(selector)).join(" ")
  [retirement, heels, debt]
    .filter(trouble => words.contains(trouble))
    .map(trouble => trouble.text())
}

fn check_named(tab: BrowserTab, troubles: List<Text>) {
  expect named_in(tab, ".toast") == troubles
  wait(10s)
  expect named_in(tab, "#advice :is(b, span)") == troubles
}

test "a stop names both a retirement and the debt, before the bank shuts the workshop" {
  set_time_limit(120s)
  tab = open_saved(Player {}.play_until(1885))
  for control in ["Buy the treadle seamer for £110", "Post Hannah to toes", "8×"] {
    tab.click(control)
  }

  expect go_on(tab) == "Spring 1891 | £199"
  check_named(tab, [heels])
  expect go_on(tab) == "Spring 1892 | −£166"
  check_named(tab, [retirement, debt])
  expect go_on(tab) == "Summer 1892 | −£264"
  expect text(tab, "#ending-title") == "The bank shuts the door"
}

test "a stop names the debt beside a trouble that it's repeating" {
  tab = open_game()
  for name in ["Martha", "Agnes", "Hannah"] { tab.click("Post {name} to legs") }
  expect go_on(tab) == "Summer 1880 | £177"
  check_named(tab, [heels])
  expect go_on(tab).starts_with("Spring 1881")
  expect go_on(tab) == "Winter 1881 | −£174"
  check_named(tab, [heels, debt])
  expect go_on(tab) == "Spring 1882 | −£270"
  expect text(tab, "#ending-title") == "The bank shuts the door"
}
