// What can be seen and pressed in a small window.
import test_tabs { BoundingBox, BrowserTab, css, wait }

import ./playing { open_saved, text }
import ./rules/calendar { start_of }
import ./rules/players { school_at }

with test_tabs

fn bottom(box: BoundingBox) -> F64 { box.y + box.height }

fn is_inside(box: BoundingBox, outer: BoundingBox) -> Bool {
  outer.x <= box.x
    and box.x + box.width <= outer.x + outer.width
    and outer.y <= box.y
    and bottom(box) <= bottom(outer)
}

fn window(width: Int, height: Int) -> BoundingBox {
  BoundingBox { x: 0.0, y: 0.0, width: F64(width), height: F64(height) }
}

// Turns the wheel until this is just below the top bar, or as near as it goes.
fn scroll_to(tab: BrowserTab, box: BoundingBox) { tab.scroll_by(css("#date"), 0.0, box.y - 110.0) }

test "with the Hall's offer and the school's order, a small window still has room to buy a machine" {
  set_time_limit(120s)
  (width, height) = each((640, 304), (640, 300), (667, 331), (320, 568))
  tab = open_saved(school_at(start_of(1885)))
  tab.resize(width, height)
  ribber = "Buy the treadle ribber for £100"
  scroll_to(tab, tab.bounding_box(ribber))
  expect not tab.bounding_box(ribber).overlaps(tab.bounding_box(css("#orders")))
  for part in [ribber, css(".controls"), css(".terms"), "Accept", css(".order")] {
    expect is_inside(tab.bounding_box(part), window(width, height))
  }

  expect text(tab, "#purse") == "£521"
  tab.click(ribber)
  expect text(tab, "#purse") == "£421" and text(tab, "#offer h2").starts_with("The Hall")
}
