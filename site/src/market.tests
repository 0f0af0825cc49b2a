// Selling socks, and choosing which to knit.
import test_tabs { becomes_true, css }

import ./playing { open_game, open_saved, play_until, text }
import ./rules/players { Player }

with test_tabs

test "nothing is paid for one sock, and its match brings the price that was shown" {
  tab = open_game()
  tab.set_frame_rate(30)
  expect text(tab, ".price") == "£38 plain pair | £58 fancy pair"
  tab.click("Play")
  expect becomes_true(10s, () => tab.count(css(".odd")) > 0)
  expect text(tab, "#pairs-sold") == "0 pairs sold" and text(tab, "#purse") == "£120"

  // The first pair is fancy, and the wool for the next is bought at once for £4.
  expect becomes_true(10s, () => tab.count(css(".sale")) > 0)
  expect text(tab, "#pairs-sold") == "1 pair sold" and text(tab, ".takings") == "+£58"
  expect tab.count(css(".sale .fancy")) == 2
  expect text(tab, "#purse") == "£174"
  expect text(tab, ".price") == "£38 plain pair | £55 fancy pair"
}

test "a machine lowers the plain price as soon as it's bought" {
  tab = open_game()
  tab.click("Buy the treadle ribber for £100")
  expect text(tab, ".price") == "£37 plain pair | £58 fancy pair"
}

test "the mix decides what's knitted" {
  set_time_limit(120s)
  tab = open_game()
  expect text(tab, ".mix [aria-pressed=true]") == "¼"
  tab.click("All")
  play_until(tab, "Spring 1883")
  expect tab.count(css(".heap .sock.fancy")) == tab.count(css(".heap .sock"))
  tab.click("None")
  play_until(tab, "Spring 1887")
  expect tab.count(css(".heap .sock.fancy")) == 0
}

test "the line shows each odd sock in its own yarn and style" {
  set_time_limit(120s)
  shop = Player { best_mark: 1 }.play_until(each(1885..1896))
  tab = open_saved(shop)
  expect tab.count(css(".odd")) == shop.floor.odd_socks.size
  for sock in shop.floor.odd_socks {
    style = if sock.design.style == :fancy { ".fancy" } else { ":not(.fancy)" }
    expect tab.count(css(".odd .yarn-{sock.design.yarn.name}{style}")) == 1
  }
}
