// What can be seen and pressed in a small window.
import test_tabs { BoundingBox, BrowserTab, css }

import ./measuring { bottom, is_inside, window }
import ./playing { open_on_touch_screen, open_saved, text }
import ./rules/calendar { start_of, ticks_per_season }
import ./rules/forging { with_purse, with_rusty }
import ./rules/players { Player, eager, post_away_from, run_until, winter_of }
import ./rules/samples { school_at }
import ./rules/workshop { Workshop }

with test_tabs

// Turns the wheel until this is just below the top bar, or as near as it goes.
fn scroll_to(tab: BrowserTab, box: BoundingBox) { tab.scroll_by(css("#date"), 0.0, box.y - 70.0) }

test "with the Hall's offer and the school's order, a small window still has room to buy a machine" {
  set_time_limit(120s)
  (width, height) = each((640, 304), (640, 300), (667, 331), (320, 568))
  tab = open_saved(school_at(start_of(1885)))
  tab.resize(width, height)
  ribber = "Buy the treadle ribber for £100"
  scroll_to(tab, tab.bounding_box(ribber))
  expect not tab.bounding_box(ribber).overlaps(tab.bounding_box(css("#orders")))
  for part in [ribber, css(".controls"), css(".terms"), "Accept", css(".order")] {
    expect is_inside(tab.bounding_box(part), window(width, height))
  }

  expect text(tab, "#purse") == "£521"
  tab.click(ribber)
  expect text(tab, "#purse") == "£421" and text(tab, "#offer h2").starts_with("The Hall")
}

// There are never more than two cards, and these are the pairs with the most to say.
type Cards = offer_and_order | refusal_and_order | two_late_orders

fn workshop_with(cards: Cards) -> Workshop {
  match cards {
    :offer_and_order => school_at(start_of(1885))
    :refusal_and_order =>
      Player { heel_turners: 5, best_mark: 3, accepts: [:store] }.play_until(1922)
    :two_late_orders => {
      var shop = eager.play_until(1921)
      run_until(edit shop, start_of(1922) - 1)
      shop.accept(:store)
      shop.tick()
      shop.accept(:tailor)
      post_away_from(edit shop, :toe)
      shop = with_rusty(shop, :toe, 2)
      run_until(edit shop, winter_of(1925))
      shop
    }
  }
}

fn check_controls_can_be_reached(tab: BrowserTab, screen: BoundingBox) {
  controls = css(":is(.room, .records) button")
  var unseen = List.filled_by(tab.bounding_boxes(controls).size, at => at)
  while unseen.first() is some(next) {
    scroll_to(tab, tab.bounding_boxes(controls)[next])
    (bar, orders) = (tab.bounding_box(css(".bar")), tab.bounding_box(css("#orders")))
    boxes = tab.bounding_boxes(controls)
    unseen.retain(at => {
      not is_inside(boxes[at], screen) or boxes[at].overlaps(bar) or boxes[at].overlaps(orders)
    })

    expect not unseen.has(next)
  }
}

fn check_cards_can_be_read(tab: BrowserTab, screen: BoundingBox) {
  parts = css("#orders :is(h2, p, button)")
  for at in 0..tab.bounding_boxes(parts).size {
    board = tab.bounding_box(css("#orders"))
    hidden = bottom(tab.bounding_boxes(parts)[at]) - bottom(board)
    if hidden > 0.0 { tab.scroll_by(css("#orders"), 0.0, hidden + 3.0) }
    part = tab.bounding_boxes(parts)[at]
    expect is_inside(part, board) and is_inside(part, screen)
    expect not part.overlaps(tab.bounding_box(css(".bar")))
  }
}

test "whatever the orders, every control and all their terms can be brought into sight" {
  set_time_limit(120s)
  (width, height) = each((640, 300), (320, 568), (1041, 300))
  tab = open_on_touch_screen(workshop_with(Cards.all[each(0..Cards.all.size)]), width, height)
  expect tab.count(css("#orders > div")) == 2
  check_controls_can_be_reached(tab, window(width, height))
  check_cards_can_be_read(tab, window(width, height))
}

test "in the smallest windows, a control that takes the focus is clear of the bar and the orders" {
  set_time_limit(120s)
  (width, height) = each((640, 300), (320, 568))
  tab = open_on_touch_screen(workshop_with(:offer_and_order), width, height)
  for control in ["Post Polly to feet", "Buy the treadle ribber for £100", "Post Martha to cuffs"] {
    tab.focus(control)
    box = tab.bounding_box(control)
    expect bottom(tab.bounding_box(css(".bar"))) <= box.y
    expect bottom(box) <= tab.bounding_box(css("#orders")).y
  }
}

test "the top bar's figures and buttons fit any window, even with the longest date and purse" {
  set_time_limit(120s)
  var shop = Player { heel_turners: 5, best_mark: 3 }.play_until(1908)
  run_until(edit shop, start_of(1908) + ticks_per_season)
  tab = open_on_touch_screen(with_purse(shop, 28_888), 320, 568)
  expect text(tab, "header dt, #date").starts_with("Second generation | Summer")
  for width in [320, 360, 381, 390, 621, 640, 1041] {
    tab.resize(width, 568)
    expect not tab.overflows_horizontally(css("html"))
    for box in tab.bounding_boxes(css(".bar :is(button, dd)")) {
      expect is_inside(box, window(width, 568))
    }
  }
}
