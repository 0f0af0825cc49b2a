// Where the message for a stop appears.
import test_tabs { BrowserTab, css, wait }

import ./playing { play_up_to, text, wait_for_date }
import ./rules/calendar { start_of }
import ./rules/players { Player }

with test_tabs

fn check_clear(tab: BrowserTab, selector: Str) {
  for message in tab.bounding_boxes(css(".toasts, .toast")) {
    expect tab.bounding_boxes(css(selector)).filter(box => box.overlaps(message)) == []
  }
}

test "the message for the vicar's offer leaves the top bar and Accept clear, and Play can be tapped" {
  set_time_limit(120s)
  (width, height) = each((390, 664), (320, 568), (768, 1024), (1024, 768))
  tab = play_up_to(Player {}, start_of(1881))
  tab.resize(width, height)
  wait_for_date(tab, "Spring 1881")
  wait(1s)
  expect text(tab, "#purse") == "£178"
  check_clear(tab, "#date, #purse, .controls, #offer button")
  tab.tap("Play")
  expect text(tab, ".play") == "Pause"
}
