import test_tabs { css, wait }

import ./playing { open_game, open_saved, play_until, text }
import ./rules/players { Player }

with test_tabs

test "the example in README.md goes as it says" {
  tab = open_game()
  tab.click("Buy the treadle ribber for £100")
  tab.click("Apprentice Polly to heels")
  expect text(tab, "#purse, #seat-7 .duty") == "£20 | Taught by Martha"
  tab.click("Play")
  wait(17s)
  expect text(tab, "#date, #purse, #bench-heel .waiting, #seat-7 .heel .figure")
    == "Spring 1881 | £2 | 16 waiting | 50% learned"
  expect tab.is_visible("The clock has stopped for an offer: 6 pairs of plain moss.")
}

test "the clock waits for Play, and a season takes four seconds" {
  tab = open_game()
  wait(10s)
  expect text(tab, "#date") == "Spring 1880" and text(tab, "#purse") == "£120"
  tab.click("Play")
  wait(5s)
  expect text(tab, "#date") == "Summer 1880"
  tab.click("Pause")
  wait(10s)
  expect text(tab, "#date") == "Summer 1880"
}

test "at the top speed a year takes two seconds" {
  tab = open_saved(Player {}.play_until(1881))
  tab.click("8×")
  tab.click("Play")
  wait(4300ms)
  expect text(tab, "#date") == "Spring 1883"
}

test "each pile has as many socks drawn as it says, all through a year" {
  tab = open_game()
  expect text(tab, ".knowers") == "8 know how | 8 know how | 3 know how | 8 know how | 5 know how"
  expect tab.count(css(".heap .sock")) == 40
  tab.click("Play")
  for _ in 0..16 {
    wait(1s)
    for step in Step.all {
      drawn = tab.count(css("#bench-{step.name} .heap .sock"))
      expect text(tab, "#bench-{step.name} .waiting b") == "{drawn}"
      expect tab.count(css("#bench-{step.name} .heap .piece")) == drawn * Int(step)
    }
  }
}

test "all eight founders begin with a sock in hand, and a thread to its pile" {
  tab = open_game()
  expect tab.texts(css(".seats h3"))[..2] == ["Martha Alderson", "Jonas Capstick"]
  expect tab.count(css(".portrait .sock")) == 8 and tab.count(css(".thread")) == 8
}

test "Nan's daughter takes her chair in 1884" {
  tab = open_game()
  expect text(tab, "#seat-6 h3, #seat-6 .soon") == "Nan Sedgwick | Retires in 1884"
  play_until(tab, "Spring 1884")
  expect text(tab, "#seat-6 h3, #seat-6 .retires") == "Clara Sedgwick | Retires in 1905"
  expect tab.count(css("#seat-6 .soon")) == 0
}

test "the keys run the clock and set its speed" {
  tab = open_game()
  tab.press("2")
  tab.press("p")
  wait(3s)
  tab.press("p")
  wait(5s)
  expect text(tab, "#date") == "Autumn 1880"
  expect text(tab, ".controls [aria-pressed=true]") == "3×"
}

test "reading the rules stops the clock" {
  tab = open_game()
  tab.click("Play")
  tab.click("How to play")
  tab.press("p")
  wait(10s)
  expect tab.is_visible("Apprentices") and tab.is_visible("Orders")
  expect tab.has_text(css(".help"), "Some orders will need every step done by hand")
  expect tab.has_text(
    css(".help"),
    "From 1887, the mill will knit an order's missing pairs at once, 5 at a time",
  )
  tab.click("Back to the workshop")
  expect text(tab, "#date") == "Spring 1880" and not tab.is_visible("Apprentices")
}

test "the page fits a phone, a tablet and a laptop" {
  set_time_limit(120s)
  tab = open_saved(Player { heel_turners: 5, best_mark: 3 }.play_until(1915))
  for width in [360, 700, 1050] {
    tab.resize(width, 800)
    expect not tab.overflows_horizontally(css("html"))
  }
}

test "pressing things at random never breaks the page" {
  set_time_limit(120s)
  open_game().run_random_steps(80)
}

test "the generation in the masthead is that of most of the knitters, or of half" {
  set_time_limit(120s)
  year = each(1890, 1891, 1895, 1896, 1912, 1913, 1916, 1917)
  shop = Player { heel_turners: 2 }.play_until(year)
  shown = ["First generation", "Second generation", "Third generation"].find(
    open_saved(shop).texts(css("header dt"))[0]
  )
  expect shop.crew.knitters.count(knitter => knitter.person.generation == shown) >= 4
}
