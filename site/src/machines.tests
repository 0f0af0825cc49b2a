// Buying machines, and what that does to the piles.
import test_tabs { css, wait }

import ./playing { open_game, open_saved, play_until, text }
import ./rules/calendar { start_of }
import ./rules/forging { with_rusty }
import ./rules/players { Player, post_away_from, run_until }

with test_tabs

test "a machine is paid for once, and the rest must wait for money or for their year" {
  tab = open_game()
  expect tab.is_disabled("Buy the treadle frame for £260")
  expect not tab.is_disabled("Buy the treadle seamer for £110")
  tab.click("Buy the treadle ribber for £100")
  expect text(tab, "#purse") == "£20"
  expect text(tab, "#bench-cuff .next-machine") == "A faster one comes in 1896"
  expect text(tab, "#bench-heel .next-machine") == "No machine can turn a heel"
  expect tab.is_disabled("Buy the treadle seamer for £110")
  expect tab.count(css(".mark-1")) == 1 and tab.count(css("#bench-cuff .mark-1 .sock")) == 1
}

test "a ribber clears the pile of wool, and the socks wait elsewhere instead" {
  tab = open_game()
  tab.click("Buy the treadle ribber for £100")
  play_until(tab, "Spring 1883")
  piles = tab.texts(css(".waiting b")).filter_map(count => count.to_int())
  expect piles[0] <= 3 and piles[1..].sum() >= 35
}

test "a machine's button says what it does" {
  tab = open_game()
  expect tab.attribute("Buy the treadle frame for £260", "data-tip")
    == "Does 40 legs a year, where a knitter does about 10, and costs £8 a year to run. It can't knit fancy legs."
}

test "a double click buys one machine, even if the next could be afforded too" {
  tab = open_saved(Player { heel_turners: 2 }.play_until(1898))
  tab.double_click(css("#bench-cuff .next-machine button"))
  expect tab.count(css("#bench-cuff .mark-1")) == 1
  wait(1s)
  tab.click("Buy the steam ribber for £300")
  expect tab.count(css("#bench-cuff .mark-2")) == 1
}

test "once the leg is lost, the Jacquard frame brings back the mix and fancy orders" {
  var shop = Player { heel_turners: 5, mix: 0, best_mark: 2 }.play_until(1920)
  post_away_from(edit shop, :leg)
  shop = with_rusty(shop, :leg, 2)
  run_until(edit shop, start_of(1921))
  tab = open_saved(shop)
  expect text(tab, "#date, #bench-leg .knowers") == "Spring 1921 | A lost art"
  expect text(tab, ".mix") == "Plain only, since nobody can knit a fancy leg"
  expect text(tab, "#offer h2").starts_with("The store") and tab.is_disabled("Accept")
  expect text(tab, "#offer-note")
    == "This can't be accepted. Nobody can knit a leg, and no machine here can for these socks."

  tab.click("Buy the Jacquard frame for £750")
  expect text(tab, ".mix [aria-pressed=true]") == "None" and not tab.is_disabled("Accept")
}
