// Which presses of Accept count, when an offer has only just arrived.
import json
import test_tabs { BrowserTab, css, wait }

import ./playing {
  Means, Timing, hold, let_go, open_ending, open_saved, play_up_to, press, text, timings,
  wait_for_date,
}
import ./rules/calendar { start_of }
import ./rules/customers { Customer }
import ./rules/players { Player, eager }

with test_tabs

fn accepted(tab: BrowserTab) -> Text { text(tab, ".order b") }

test "a press that begins on the school's Accept and ends on the Hall's accepts nothing" {
  tab = play_up_to(Player {}, start_of(1885))
  expect text(tab, "#date, #offer h2").starts_with("Winter 1884 | The school")
  hold(tab, "Accept", :mouse)
  wait(each(150ms, 2s))
  expect text(tab, "#date") == "Spring 1885"
  let_go(tab, :mouse)
  expect accepted(tab) == ""
  tab.reload()
  expect accepted(tab) == "" and text(tab, "#offer h2").starts_with("The Hall")
}

test "a click, a tap or Enter accepts the Hall's offer after a second, but not after a fifth of one" {
  set_time_limit(120s)
  tab = play_up_to(Player {}, start_of(1885))
  means = each(Means.mouse, :finger, :enter)
  wait_for_date(tab, "Spring 1885")
  for (delay, order) in [(200ms, ""), (800ms, "The Hall")] {
    wait(delay)
    hold(tab, "Accept", means)
    let_go(tab, means)
    expect accepted(tab) == order
  }
}

test "a click as the vicar's offer appears does nothing, and after a reload there's no wait" {
  tab = play_up_to(Player {}, start_of(1881))
  tab.resize(1366, 650)
  skill = tab.bounding_box("Post Polly to legs")
  wait_for_date(tab, "Spring 1881")
  wait(100ms)
  expect tab.bounding_box("Accept").overlaps(skill)
  tab.click("Accept")
  expect accepted(tab) == "" and text(tab, "#purse") == "£178"
  expect text(tab, "#offer h2").starts_with("The vicar")
  tab.reload()
  tab.click("Accept")
  expect accepted(tab) == "The vicar"
}

// The ways in which an offer can come onto a page that's already open. In the first three it takes
// another's place.
table Arrival      | customer: Customer {
  after_the_school | :hall
  after_the_store  | :tailor
  from_another_tab | :hall
  on_its_own       | :vicar
  by_going_back    | :hall
}

// The orders before the store's keep the old skills alive, so the tailor's can be accepted.
const keeping_every_step = Player { ..eager, accepts: Customer.all[..8].list() }

fn open_before(arrival: Arrival) -> BrowserTab {
  tab = match arrival {
    :from_another_tab => open_saved(Player {}.play_until(1884))
    :by_going_back => open_ending()
    :after_the_store => play_up_to(keeping_every_step, start_of(1922))
    else => play_up_to(Player {}, start_of(arrival.customer.offered))
  }

  tab.set_frame_rate(60)
  tab
}

fn bring_about(tab: BrowserTab, arrival: Arrival) {
  match arrival {
    :from_another_tab => tab.store(:local, "workshop", json.encode(Player {}.play_until(1885)))
    :by_going_back => for button in ["Go back to 1885", "Go back"] { tab.click(button) }
    else => wait_for_date(tab, "Spring {arrival.customer.offered}")
  }

  expect text(tab, "#offer h2").starts_with(arrival.customer.title)
}

fn check_press(arrival: Arrival, means: Means, timing: Timing) {
  tab = open_before(arrival)
  bring_about(tab, arrival)
  press(tab, "Accept", means, timing)
  expect accepted(tab) == if timing.delay >= 500ms { arrival.customer.title } else { "" }
}

test "however an offer arrives, a press accepts it just if it began half a second later" {
  set_time_limit(120s)
  check_press(
    Arrival.all[each(0..Arrival.all.size)],
    each(Means.mouse, :space, :enter),
    timings[each(0..timings.size)],
  )
}

// It's apart from the others because touch needs Chromium, which is slow.
test "however an offer arrives, a finger accepts it just if it landed half a second later" {
  set_time_limit(120s)
  check_press(Arrival.all[each(0..Arrival.all.size)], :finger, timings[each(0..timings.size)])
}

// Enter is left out, since it accepts the first offer as soon as it goes down.
test "a press that began on an earlier offer accepts nothing, whatever else is pressed meanwhile" {
  set_time_limit(120s)
  arrival = each(Arrival.after_the_school, :after_the_store, :from_another_tab)
  means = each(Means.mouse, :finger, :space)
  tab = open_before(arrival)
  hold(tab, "Accept", means)
  bring_about(tab, arrival)
  wait(1s)
  if means == :space { tab.key_repeat("space") }
  tab.press("2")
  let_go(tab, means)
  expect accepted(tab) == ""
}

test "a finger that lands on a skill accepts nothing, though Accept appears under it" {
  tab = play_up_to(Player {}, start_of(1881))
  tab.resize(1366, 650)
  skill = tab.bounding_box("Post Polly to legs")
  tab.finger_down("Post Polly to legs", skill.width - 20.0, skill.height / 2.0)
  wait(1s)
  expect tab.bounding_box("Accept").overlaps(skill)
  tab.finger_up()
  expect accepted(tab) == ""
}

test "Enter that goes down too soon accepts nothing, however long it's held" {
  tab = open_before(:on_its_own)
  bring_about(tab, :on_its_own)
  hold(tab, "Accept", :enter)
  wait(1s)
  tab.key_repeat("enter")
  let_go(tab, :enter)
  expect accepted(tab) == ""
}
