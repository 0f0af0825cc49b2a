// Where the message for a stop appears.
import test_tabs { BrowserTab, css, wait }

import ./measuring { is_inside, window }
import ./playing { open_on_touch_screen, open_saved, play_up_to, text, wait_for_date }
import ./rules/calendar { start_of }
import ./rules/names { agnes, hannah, martha }
import ./rules/players { Player, run_until }
import ./rules/workshop { Workshop }

with test_tabs

fn check_clear(tab: BrowserTab, selector: Str) {
  for message in tab.bounding_boxes(css(".toasts, .toast")) {
    expect tab.bounding_boxes(css(selector)).filter(box => box.overlaps(message)) == []
  }
}

test "the message for the vicar's offer leaves the top bar and Accept clear, and Play can be tapped" {
  set_time_limit(120s)
  (width, height) = each((390, 664), (320, 568), (768, 1024), (1024, 768))
  tab = play_up_to(Player {}, start_of(1881))
  tab.resize(width, height)
  wait_for_date(tab, "Spring 1881")
  wait(1s)
  expect text(tab, "#purse") == "£178"
  check_clear(tab, "#date, #purse, .controls, #offer button")
  tab.tap("Play")
  expect text(tab, ".play") == "Pause"
}

// Each width is at one side of a change in the top bar's layout.
const windows = [
  (320, 568),
  (380, 568),
  (381, 664),
  (620, 568),
  (621, 568),
  (640, 300),
  (1040, 300),
  (1040, 768),
  (1041, 300),
  (1041, 768),
  (1920, 1080),
]

test "in any window, scrolled or not, no message covers the top bar or Accept, or leaves the window" {
  set_time_limit(120s)

  // A trouble and an offer will stop the clock together.
  var shop = Workshop()
  for chair in [martha, agnes, hannah] { shop.assign(chair, :leg) }
  run_until(edit shop, start_of(1881) - 2)
  tab = if each(true, false) { open_on_touch_screen(shop, 1280, 800) } else { open_saved(shop) }
  tab.click("Play")
  wait_for_date(tab, "Spring 1881")
  expect tab.count(css(".toast")) == 2
  for (width, height) in windows {
    tab.resize(width, height)
    for distance in [-5000.0, 20.0, 5000.0] {
      tab.scroll_by(css("#date"), 0.0, distance)
      check_clear(tab, ".bar :is(dd, button), #offer button")
    }

    for box in tab.bounding_boxes(css(".toast")) { expect is_inside(box, window(width, height)) }
  }
}
