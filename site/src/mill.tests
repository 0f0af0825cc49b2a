// The mill, as the page shows it.
import test_tabs { BrowserTab, css, wait }

import ./playing { open_game, open_saved, play_until, text }
import ./rules/calendar { start_of }
import ./rules/names { agnes, martha }
import ./rules/players { Player, eager, run_until, winter_of }
import ./rules/samples { school_at }

with test_tabs

const five_for_the_school = "Send 5 pairs to the mill for £100"

fn check_refused(tab: BrowserTab, button: Str, reason: Str) {
  expect tab.is_disabled(button) and tab.is_visible(reason)
}

test "what the mill was paid has a column in the ledger, and isn't among the pairs or takings" {
  var shop = school_at(winter_of(1888))
  shop.send_to_mill(:school)
  tab = open_saved(shop)
  play_until(tab, "Spring 1889")
  expect text(tab, "#purse, #profit") == "£1,001 | −£60"
  expect tab.texts(css("#news li"))[1]
    == "1889 The school's order is missed by 2 pairs, which costs £80."
  tab.click("Ledger")
  expect tab.texts(css("thead th"))[7..] == ["Mill", "Forfeits", "Profit"]
  row = tab.texts(css("tbody td"))[..10].list()
  expect row[0] == "1888" and row[7..] == ["£100", "£80", "−£60"]
  unaided = school_at(start_of(1889)).books.past[8]
  expect row[1..4] == ["{unaided.plain_pairs}", "{unaided.fancy_pairs}", "£{unaided.takings}"]
}

test "a year with every kind of cost has each in its own column, after a reload too" {
  set_time_limit(120s)
  tab = open_game()
  play_until(tab, "Spring 1884")
  tab.click("Accept")
  play_until(tab, "Winter 1888")
  for control in ["Buy the treadle ribber for £100", five_for_the_school] { tab.click(control) }
  expect text(tab, "#purse") == "£897"
  play_until(tab, "Spring 1889")
  for _ in 0..2 {
    expect text(tab, "#purse") == "£899"
    tab.click("Ledger")
    expect tab.texts(css("tbody td"))[..10].join(" ")
      == "1888 14 0 £560 £56 £384 £102 £100 £80 −£162"
    tab.reload()
  }
}

test "the chronicle leaves the mill's pairs out of what an order brought in" {
  var shop = school_at(winter_of(1888))
  for _ in 0..3 { shop.send_to_mill(:school) }
  tab = open_saved(shop)
  tab.click("Chronicle")
  told = "1888 The school's order is filled, and has brought in £1,920."
  expect tab.texts(css("#news li"))[1] == told and tab.texts(css(".chronicle li"))[0] == told
}

test "the button is refused until the first mill opens, and can then be pressed again" {
  check_refused(
    open_saved(school_at(winter_of(1886))),
    five_for_the_school,
    "No mill opens until 1887.",
  )

  tab = open_saved(school_at(start_of(1887)))
  expect text(tab, "#purse, .to-mill span") == "£833 | "
  expect tab.is_visible("22 of 60 delivered · Due end of 1888 · Forfeit £1,520")
  for _ in 0..2 { tab.click(five_for_the_school) }
  expect text(tab, "#purse") == "£633"
  expect tab.is_visible("32 of 60 delivered, 10 by the mill · Due end of 1888 · Forfeit £1,120")
}

test "a press is saved at once, and leaves the market alone" {
  tab = open_saved(school_at(winter_of(1888)))
  market = text(tab, "#stall")
  tab.click(five_for_the_school)
  if each(false, true) { tab.reload() }
  expect text(tab, "#purse, #pairs-sold") == "£997 | 122 pairs sold"
  expect tab.is_visible("53 of 60 delivered, 5 by the mill · Due end of 1888 · Forfeit £280")
  expect text(tab, "#stall") == market and market.contains("£34") and market.contains("£57")
}

test "the last press sends just what's missing, and the ending counts the order as filled" {
  set_time_limit(120s)
  tab = open_saved(school_at(winter_of(1888)))
  for _ in 0..2 { tab.click(five_for_the_school) }
  tab.click("Send 2 pairs to the mill for £40")
  expect text(tab, "#purse") == "£857" and tab.count(css("#orders")) == 0
  play_until(tab, "Spring 1896")
  expect text(tab, ".orders-filled") == "One order was filled."
}

test "the button is refused once the purse can't pay, and the ending names the forfeit that follows" {
  tab = open_saved(Player {}.play_until(1884))
  for control in ["Accept", "Post Martha to legs", "Post Agnes to legs"] { tab.click(control) }
  play_until(tab, "Winter 1888")
  for _ in 0..4 { tab.click(five_for_the_school) }
  expect text(tab, "#purse") == "£18"
  check_refused(tab, five_for_the_school, "The purse can't pay £100.")

  tab.press("p")
  wait(2s)
  expect text(tab, "#date, #purse, #ending-title")
    == "Spring 1889 | −£366 | The bank shuts the door"
  expect text(tab, ".story").starts_with(
    "The school's order was missed, and its forfeit of £360 was too much. The workshop owed £366."
  )
}

test "the button is refused once the story is over" {
  tab = open_saved(Player {}.play_until(1893))
  tab.click("Accept")
  tab.click("Send 5 pairs to the mill for £200")
  expect text(tab, "#purse") == "£832"
  play_until(tab, "Spring 1896")
  tab.click("Look round")
  expect text(tab, "#purse") == "£822"
  expect tab.is_visible("10 of 30 delivered, 5 by the mill · Due end of 1896 · No forfeit")
  check_refused(tab, "Send 5 pairs to the mill for £200", "The workshop's story is over.")
}

test "a hand-knitted order's button is refused, while the order beside it can use the mill" {
  tab = open_saved(Player { accepts: [:school, :hall] }.play_until(1887))
  expect text(tab, ".to-mill span") == " | The mill can't knit by hand."
  expect tab.count(css(".to-mill button:disabled[aria-describedby=mill-note-hall]")) == 1
  hall = tab.texts(css(".order"))[1]
  tab.click(five_for_the_school)
  expect tab.texts(css(".order"))[0].contains("5 by the mill")
    and tab.texts(css(".order"))[1] == hall
}

test "two tabs that take turns at the button pay for each batch once" {
  first = open_saved(school_at(winter_of(1888)))
  second = open_game()
  first.click(five_for_the_school)
  second.click(five_for_the_school)
  first.click("Send 2 pairs to the mill for £40")
  for tab in [first, second] {
    expect text(tab, "#purse") == "£857" and tab.count(css("#orders")) == 0
  }
}

test "one press too many can't land on Accept" {
  set_time_limit(120s)
  tab = open_saved(eager.play_until(1922))
  for width in [360, 700, 1280] {
    tab.resize(width, 800)
    button = tab.bounding_box(css(".to-mill button"))
    expect button.x + button.width <= tab.bounding_box("Accept").x
    expect not tab.overflows_horizontally(css("#orders"))
  }
}

test "the clock stops once, as the last winter of an open order begins" {
  tab = open_saved(school_at(start_of(1887)))
  tab.click("8×")
  tab.click("Play")
  wait(4s)
  expect text(tab, "#date, #purse, .play") == "Winter 1888 | £1,097 | Play"
  expect text(tab, ".toast").starts_with(
    "The clock has stopped. The school's order is due this winter, with 12 pairs missing and a forfeit of £480."
  )

  // The order still says so once the toast has gone.
  tab.reload()
  expect tab.texts(css(".order p"))[1..] == [
    "48 of 60 delivered · Due end of 1888 · Forfeit £480",
    "Due this winter, with 12 pairs missing.",
  ]
  tab.click(five_for_the_school)
  expect text(tab, ".order .snag") == "Due this winter, with 7 pairs missing."
  tab.click("Play")
  wait(5s)
  expect text(tab, "#date, .play") == "Spring 1889 | Pause"
}

test "the clock doesn't stop for an order that has been filled" {
  var shop = school_at(winter_of(1888) - 10)
  for _ in 0..3 { shop.send_to_mill(:school) }
  tab = open_saved(shop)
  tab.click("Play")
  wait(2s)
  expect text(tab, "#date, .play") == "Winter 1888 | Pause"
}

test "the clock stops for an order that the mill can't take, and not for the one beside it" {
  var shop = school_at(start_of(1885))
  shop.accept(:hall)
  for chair in [martha, agnes] { shop.assign(chair, :foot) }
  run_until(edit shop, winter_of(1887) - 10)
  tab = open_saved(shop)
  expect tab.count(css(".order")) == 2 and tab.count(css(".order .snag")) == 0
  tab.click("Play")
  wait(2s)
  expect text(tab, "#date, .play") == "Winter 1887 | Play"
  expect text(tab, ".toast").contains("The Hall's order is due this winter, with 1 pair missing")
  expect text(tab, ".order:has(.snag) b") == "The Hall"
}

test "the dearest order can go to the mill whole, and then brings in nothing" {
  set_time_limit(120s)
  var shop = Player { ..eager, accepts: [] }.play_until(1921)
  shop.accept(:store)
  tab = open_saved(shop)
  for _ in 0..24 { tab.click("Send 5 pairs to the mill for £150") }
  expect text(tab, "#purse") == "£{(shop.books.purse - 3600).with_commas()}"
  expect tab.texts(css("#news li"))[1] == "1921 The store's order is filled, and has brought in £0."
}
