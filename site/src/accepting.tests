// Which presses of Accept count, when an offer has only just arrived.
import test_tabs { BrowserTab, wait }

import ./playing { play_up_to, text, wait_for_date }
import ./pressing {
  Means, Surprise, bring_about, each_timing, hold, let_go, open_before, press_after,
}
import ./rules/calendar { start_of }
import ./rules/players { Player }

with test_tabs

fn accepted(tab: BrowserTab) -> Text { text(tab, ".order b") }

test "a press that begins on the school's Accept and ends on the Hall's accepts nothing" {
  tab = play_up_to(Player {}, start_of(1885))
  expect text(tab, "#date, #offer h2").starts_with("Winter 1884 | The school")
  hold(tab, "Accept", :mouse)
  wait(each(150ms, 2s))
  expect text(tab, "#date") == "Spring 1885"
  let_go(tab, :mouse)
  expect accepted(tab) == ""
  tab.reload()
  expect accepted(tab) == "" and text(tab, "#offer h2").starts_with("The Hall")
}

test "a click, a tap or Enter accepts the Hall's offer after a second, but not after a fifth of one" {
  set_time_limit(120s)
  tab = play_up_to(Player {}, start_of(1885))
  means = each(Means.mouse, :finger, :enter)
  wait_for_date(tab, "Spring 1885")
  for (delay, order) in [(200ms, ""), (800ms, "The Hall")] {
    wait(delay)
    hold(tab, "Accept", means)
    let_go(tab, means)
    expect accepted(tab) == order
  }
}

test "a click as the vicar's offer appears does nothing, and after a reload there's no wait" {
  tab = play_up_to(Player {}, start_of(1881))
  tab.resize(1366, 650)
  skill = tab.bounding_box("Post Polly to legs")
  wait_for_date(tab, "Spring 1881")
  wait(100ms)
  expect tab.bounding_box("Accept").overlaps(skill)
  tab.click("Accept")
  expect accepted(tab) == "" and text(tab, "#purse") == "£178"
  expect text(tab, "#offer h2").starts_with("The vicar")
  tab.reload()
  tab.click("Accept")
  expect accepted(tab) == "The vicar"
}

fn check_every_arrival(means: Means) {
  arrivals = Surprise.all.filter(surprise => surprise.offer is not none)
  (arrival, timing) = (arrivals[each(0..arrivals.size)], each_timing())
  tab = press_after(arrival, "Accept", means, timing)
  expect accepted(tab) == if timing.counts { arrival.offer?.title } else { some("") }
}

test "however an offer arrives, a press accepts it just if it began half a second later" {
  set_time_limit(120s)
  check_every_arrival(each(Means.mouse, :space, :enter))
}

// It's apart from the others because touch needs Chromium, which is slow.
test "however an offer arrives, a finger accepts it just if it landed half a second later" {
  set_time_limit(120s)
  check_every_arrival(:finger)
}

// Enter is left out, since it accepts the first offer as soon as it goes down.
test "a press that began on an earlier offer accepts nothing, whatever else is pressed meanwhile" {
  set_time_limit(120s)
  arrival = each(Surprise.offer_after_the_school, :offer_after_the_store, :offer_from_another_tab)
  means = each(Means.mouse, :finger, :space)
  tab = open_before(arrival)
  hold(tab, "Accept", means)
  bring_about(tab, arrival)
  wait(1s)
  if means == :space { tab.key_repeat("space") }
  tab.press("2")
  let_go(tab, means)
  expect accepted(tab) == ""
}

test "a finger that lands on a skill accepts nothing, though Accept appears under it" {
  tab = play_up_to(Player {}, start_of(1881))
  tab.resize(1366, 650)
  skill = tab.bounding_box("Post Polly to legs")
  tab.finger_down("Post Polly to legs", skill.width - 20.0, skill.height / 2.0)
  wait(1s)
  expect tab.bounding_box("Accept").overlaps(skill)
  tab.finger_up()
  expect accepted(tab) == ""
}

test "Enter that goes down too soon accepts nothing, however long it's held" {
  tab = open_before(:offer_on_its_own)
  bring_about(tab, :offer_on_its_own)
  hold(tab, "Accept", :enter)
  wait(1s)
  tab.key_repeat("enter")
  let_go(tab, :enter)
  expect accepted(tab) == ""
}
