// The mill, as the page shows it.
import test_tabs { css }

import ./playing { open_saved, play_until, text }
import ./rules/calendar { start_of }
import ./rules/players { school_at, winter_of }

with test_tabs

test "what the mill was paid has a column in the ledger, and isn't among the pairs or takings" {
  var shop = school_at(winter_of(1888))
  shop.send_to_mill(:school)
  tab = open_saved(shop)
  play_until(tab, "Spring 1889")
  expect text(tab, "#purse, #profit") == "£1,001 | −£60"
  expect tab.texts(css("#news li"))[1]
    == "1889 The school's order is missed by 2 pairs, which costs £80."
  tab.click("Ledger")
  expect tab.texts(css("thead th"))[7..] == ["Mill", "Forfeits", "Profit"]
  row = tab.texts(css("tbody td"))[..10].list()
  expect row[0] == "1888" and row[7..] == ["£100", "£80", "−£60"]
  unaided = school_at(start_of(1889)).books.past[8]
  expect row[1..4] == ["{unaided.plain_pairs}", "{unaided.fancy_pairs}", "£{unaided.takings}"]
}

test "the chronicle leaves the mill's pairs out of what an order brought in" {
  var shop = school_at(winter_of(1888))
  for _ in 0..3 { shop.send_to_mill(:school) }
  tab = open_saved(shop)
  tab.click("Chronicle")
  told = "1888 The school's order is filled, and has brought in £1,920."
  expect tab.texts(css("#news li"))[1] == told and tab.texts(css(".chronicle li"))[0] == told
}
