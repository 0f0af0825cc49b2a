// Pressing a button just as the page changes, for accepting.tests and pausing.tests.
import json
import test_tabs { BrowserTab, becomes_true, wait }

import ./playing { open_ending, open_saved, play_up_to, text }
import ./rules/calendar { start_of }
import ./rules/customers { Customer }
import ./rules/players { Player, eager, winter_of }

// The key P works the clock, wherever the focus is.
pub type Means = mouse | finger | space | enter | p

// Begins a press on a button.
pub fn hold(tab: BrowserTab, button: Str, means: Means) {
  match means {
    :mouse => {
      tab.hover(button)
      tab.pointer_down()
    }
    :finger => tab.finger_down(button, 10.0, 10.0)
    :space | :enter => {
      tab.focus(button)
      tab.key_down(means.name)
    }
    :p => tab.key_down("p")
  }
}

pub fn let_go(tab: BrowserTab, means: Means) {
  match means {
    :mouse => tab.pointer_up()
    :finger => tab.finger_up()
    :space | :enter | :p => tab.key_up(means.name)
  }
}

// The ways in which an open page can change under the player's hand, and the offer that each
// brings.
pub table Surprise       | offer: Customer? {
  offer_on_its_own       | :vicar
  offer_after_the_school | :hall
  offer_after_the_store  | :tailor
  offer_from_another_tab | :hall
  offer_by_going_back    | :hall
  stop_for_trouble       | none
  stop_for_last_winter   | none
  stop_for_another_tab   | none
}

// The orders before the store's keep the old skills alive, so the tailor's can be accepted.
const keeping_every_step = Player { ..eager, accepts: Customer.all[..8].list() }

pub fn open_before(surprise: Surprise) -> BrowserTab {
  tab = match surprise {
    :offer_on_its_own => play_up_to(Player {}, start_of(1881))
    :offer_after_the_school => play_up_to(Player {}, start_of(1885))
    :offer_after_the_store => play_up_to(keeping_every_step, start_of(1922))
    :offer_from_another_tab => open_saved(Player {}.play_until(1884))
    :offer_by_going_back => open_ending()
    :stop_for_trouble => play_up_to(Player {}, start_of(1892))
    :stop_for_last_winter => play_up_to(Player { accepts: [:school] }, winter_of(1888))
    :stop_for_another_tab => play_up_to(Player {}, start_of(1882))
  }

  tab.set_frame_rate(60)
  tab
}

pub fn bring_about(tab: BrowserTab, surprise: Surprise) {
  match surprise {
    :offer_from_another_tab => save_from_another_tab(tab, 1885)
    :stop_for_another_tab => save_from_another_tab(tab, 1883)
    :offer_by_going_back => for button in ["Go back to 1885", "Go back"] { tab.click(button) }
    // The running clock brings the rest.
    else => {}
  }

  expect becomes_true(1s, () => text(tab, ".play") == "Play")
  if surprise.offer is some(customer) { expect text(tab, "#offer h2").starts_with(customer.title) }
}

fn save_from_another_tab(tab: BrowserTab, year: Int) {
  tab.store(:local, "workshop", json.encode(Player {}.play_until(year)))
}

// How long to wait before a press, how long to hold it, and whether it should count.
pub data Timing { delay: Duration, length: Duration, counts: Bool }

// The page sees time pass a frame at a time, so these come as close to half a second as it can
// tell.
pub fn each_timing() -> Timing {
  each(
    Timing { delay: 0ms, length: 0ms, counts: false },
    Timing { delay: 480ms, length: 600ms, counts: false },
    Timing { delay: 540ms, length: 0ms, counts: true },
  )
}

pub fn press_after(surprise: Surprise, button: Str, means: Means, timing: Timing) -> BrowserTab {
  tab = open_before(surprise)
  bring_about(tab, surprise)
  wait(timing.delay)
  hold(tab, button, means)
  wait(timing.length)
  let_go(tab, means)
  tab
}
