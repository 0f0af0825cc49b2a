// Offers and orders, as the page shows them.
import test_tabs { css, wait }

import ./measuring { bottom, is_inside, window }
import ./playing { open_game, open_saved, play_until, text }
import ./rules/calendar { start_of }
import ./rules/customers { Customer }
import ./rules/players { Player, eager, run_until }
import ./rules/samples { losing_the_toe }

with test_tabs

test "the clock stops for the vicar's offer, which stands for its year" {
  tab = open_game()
  expect tab.count(css("#orders")) == 0
  tab.click("Play")
  wait(18s)
  expect text(tab, "#date, .play") == "Spring 1881 | Play"
  expect text(tab, ".toast")
    .starts_with("The clock has stopped for an offer: 6 pairs of plain moss.")
  expect tab.texts(css("#offer :is(h2, p)")) == [
    "The vicar: 6 pairs of plain moss at £50 each",
    "Due by the end of 1883. Each missing pair forfeits £50, up to £300.",
    "You made 11 pairs last year. 24 are under way or on the line, with 4 of this kind.",
    "On offer until the end of 1881. Accepting is final.",
  ]

  tab.click("Play")
  wait(13s)
  expect text(tab, "#date, .play") == "Winter 1881 | Pause" and tab.is_visible("Accept")
  wait(4s)
  expect text(tab, "#date, .play") == "Spring 1882 | Pause" and tab.count(css("#orders")) == 0
}

test "the clock stops for every offer" {
  set_time_limit(120s)
  customer = Customer.all[each(0..Customer.all.size)]
  var shop = eager.play_until(customer.offered - 1)
  run_until(edit shop, start_of(customer.offered) - 10)
  tab = open_saved(shop)
  tab.click("Play")
  wait(5s)
  expect text(tab, "#date, .play") == "Spring {customer.offered} | Play"
  expect text(tab, "#offer h2").starts_with(customer.title)
}

test "an accepted order is saved, counts its deliveries, and goes when it's filled" {
  tab = open_saved(Player {}.play_until(1881))
  tab.click("Accept")
  tab.reload()
  expect text(tab, "#orders p")
    == "The vicar: 6 pairs of plain moss at £50 | 0 of 6 delivered · Due end of 1883 · Forfeit £300"
  play_until(tab, "Spring 1882")
  expect tab.is_visible("3 of 6 delivered · Due end of 1883 · Forfeit £150")
  play_until(tab, "Spring 1883")
  expect tab.count(css("#orders")) == 0
  expect text(tab, ".sale:has(.ordered) .takings").starts_with("+£50")
  play_until(tab, "Spring 1884")
  expect text(tab, "#purse") == "£532"
  tab.click("Chronicle")
  expect tab.texts(css(".chronicle li"))[1..] == [
    "1882 The vicar's order is filled, and has brought in £300.",
    "1881 The vicar's order for 6 pairs of plain moss is accepted.",
  ]
}

test "a missed order is in the news, and its forfeit is in the ledger" {
  tab = open_saved(Player { accepts: [:school] }.play_until(1888))
  play_until(tab, "Spring 1889")
  expect text(tab, "#purse, #profit") == "£901 | −£160" and tab.count(css("#orders")) == 0
  expect tab.texts(css("#news li"))[1]
    == "1889 The school's order is missed by 7 pairs, which costs £280."
  tab.click("Ledger")
  (heads, row) = (tab.texts(css("thead th")), tab.texts(css("tbody td")))
  expect (heads[8], row[0], row[8], row[9]) == ("Forfeits", "1888", "£280", "−£160")
}

test "an offer that can't be accepted says why" {
  (shop, reason) = each(
    (Player { heel_turners: 5, best_mark: 3 }.play_until(1903), "Nobody can seam a toe by hand."),
    (
      Player { heel_turners: 5, best_mark: 3 }.play_until(1922),
      "Nobody can rib a cuff or seam a toe by hand.",
    ),
  )
  tab = open_saved(shop)
  expect text(tab, "#offer-note") == "This can't be accepted. {reason}"
    and tab.is_disabled("Accept")
}

test "an offer can't be accepted once the story is over" {
  tab = open_game()
  tab.click("Buy the treadle ribber for £100")
  for name in ["Martha", "Agnes", "Hannah"] { tab.click("Post {name} to legs") }
  play_until(tab, "Winter 1881")
  tab.click("Look round")
  expect text(tab, "#offer-note") == "This can't be accepted. The workshop's story is over."
  expect tab.is_disabled("Accept")
}

test "hand-knitted socks look different, and their order stays open when they're unraveled" {
  tab = open_saved(losing_the_toe())
  expect tab.count(css(".room .hand-knitted .bow")) >= 12
  expect tab.count(css(".bow")) == tab.count(css(".sock.hand-knitted.fancy.yarn-madder"))
  play_until(tab, "Spring 1906")
  expect tab.count(css(":is(.heap, .portrait) .bow")) == 0
  expect tab.texts(css(".order p")) == [
    "Bond Street: 10 pairs of hand-knitted fancy madder at £200",
    "4 of 10 delivered · Due end of 1906 · Forfeit £1,200",
    "No more can be begun. Nobody can seam a toe by hand.",
  ]
}

test "an order that the story's end overtook shows no forfeit" {
  tab = open_saved(Player { accepts: [:cyclists] }.play_until(1930))
  tab.click("Look round")
  expect tab.texts(css(".order p"))[1..] == ["5 of 30 delivered · Due end of 1896 · No forfeit"]
}

test "an order that one tab accepts is accepted once, in both" {
  first = open_saved(Player {}.play_until(1881))
  second = open_game()
  first.click("Play")
  second.click("Accept")
  wait(5s)
  for tab in [first, second] {
    expect tab.count(css(".order")) == 1 and tab.count(css("#offer")) == 0
  }
}

test "a new offer is in sight wherever the page is scrolled to, on a phone too" {
  set_time_limit(120s)
  (width, height) = each((360, 640), (800, 360), (1280, 720))
  var shop = eager.play_until(1921)
  eager.decide(edit shop)
  run_until(edit shop, start_of(1922) - 10)
  tab = open_saved(shop)
  tab.resize(width, height)
  tab.click("Play")
  wait(2s)
  expect not tab.overflows_horizontally(css("html"))
  for control in ["Play", "Post Peggy to heels", "Chronicle"] {
    tab.focus(control)
    (offer, bar) = (tab.bounding_box(css("#offer")), tab.bounding_box(css(".bar")))
    expect is_inside(offer, window(width, height)) and bottom(bar) <= offer.y
  }
}

test "an offer moves nothing when it arrives, and nor does accepting it" {
  var shop = Player {}.play_until(1880)
  run_until(edit shop, start_of(1881) - 10)
  tab = open_saved(shop)
  tab.resize(390, 800)
  room = tab.bounding_box(css(".room"))
  tab.click("Play")
  wait(2s)
  tab.click("Accept")
  expect tab.count(css(".order")) == 1 and tab.bounding_box(css(".room")) == room
}

test "the orders never hide a knitter's button that has the focus" {
  set_time_limit(120s)
  tab = open_saved(Player { accepts: [:school] }.play_until(1885))
  tab.resize(each(360, 390), 800)
  tab.focus("Post Martha to cuffs")
  while tab.count(css(".seats :focus")) == 1 {
    button = tab.bounding_box(css(".seats :focus"))
    expect bottom(button) <= tab.bounding_box(css("#orders")).y
    tab.press("tab")
  }
}
