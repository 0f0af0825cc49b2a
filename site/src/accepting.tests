// Which presses of Accept count, when an offer has only just arrived.
import test_tabs { BrowserTab, css, wait }

import ./playing { Means, hold, let_go, play_up_to, text, wait_for_date }
import ./rules/calendar { start_of }
import ./rules/players { Player }

with test_tabs

fn accepted(tab: BrowserTab) -> Text { text(tab, ".order b") }

test "a press that begins on the school's Accept and ends on the Hall's accepts nothing" {
  tab = play_up_to(Player {}, start_of(1885))
  expect text(tab, "#date, #offer h2").starts_with("Winter 1884 | The school")
  hold(tab, "Accept", :mouse)
  wait(each(150ms, 2s))
  expect text(tab, "#date") == "Spring 1885"
  let_go(tab, :mouse)
  expect accepted(tab) == ""
  tab.reload()
  expect accepted(tab) == "" and text(tab, "#offer h2").starts_with("The Hall")
}

test "a click, a tap or Enter accepts the Hall's offer after a second, but not after a fifth of one" {
  set_time_limit(120s)
  tab = play_up_to(Player {}, start_of(1885))
  means = each(Means.mouse, :finger, :enter)
  wait_for_date(tab, "Spring 1885")
  for (delay, order) in [(200ms, ""), (800ms, "The Hall")] {
    wait(delay)
    hold(tab, "Accept", means)
    let_go(tab, means)
    expect accepted(tab) == order
  }
}

test "a click as the vicar's offer appears does nothing, and after a reload there's no wait" {
  tab = play_up_to(Player {}, start_of(1881))
  tab.resize(1366, 650)
  skill = tab.bounding_box("Post Polly to legs")
  wait_for_date(tab, "Spring 1881")
  wait(100ms)
  expect tab.bounding_box("Accept").overlaps(skill)
  tab.click("Accept")
  expect accepted(tab) == "" and text(tab, "#purse") == "£178"
  expect text(tab, "#offer h2").starts_with("The vicar")
  tab.reload()
  tab.click("Accept")
  expect accepted(tab) == "The vicar"
}
