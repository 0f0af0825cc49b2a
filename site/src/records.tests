// The charts and tables below the workshop.
import test_tabs { BrowserTab, css }

import ./playing { open_ending, open_game, open_saved, play_until, text }
import ./rules/players { Player }
import ./rules/samples { in_1930_with }

with test_tabs

test "the line of the heel runs from teacher to pupil, and stops at a retirement" {
  set_time_limit(120s)
  tab = open_game()
  tab.click("Apprentice Polly to heels")
  play_until(tab, "Spring 1887")

  // A year is 20 wide from 80, and a chair is 30 high from 44.
  expect tab.attribute(css(".lineage .lesson"), "d") == "M80 44c20 0 20 210 40 210"
  for course in ["M80 44H200", "M80 104H220", "M80 194H220", "M120 254H220"] {
    expect tab.count(css(".knowing[d='{course}']")) == 1
  }

  expect tab.count(css(".knowing")) == 4 and tab.count(css(".ahead")) == 3
  expect tab.count(css(".ahead[d='M220 254H500']")) == 1
  expect (tab.attribute(css(".lineage"), "aria-label") else "").ends_with(
    "Polly learned it from Martha in 1882."
  )
}

// Left alone, the workshop takes £486 and spends £428 in 1880, and takes £557 and spends £444 in
// 1881. Of each year's 3,200 ticks of handwork, 642 and then 701 go on heels. A chart is 150 high
// from 10, and its years are 6 wide from 56.
test "the yearly charts are empty at first, and then draw each year that has closed" {
  tab = open_game()
  expect tab.is_visible("These three charts fill in as each year ends.")
  expect tab.count(css(".share")) == 0
  play_until(tab, "Spring 1882")

  expect tab.is_visible("Heels took 22% of the knitters' work in 1881.")
  expect tab.attribute(css(".share.heel[x='56']"), "height") == "30"
  expect tab.attribute(css(".share.heel[x='62']"), "y") == "128"
  expect tab.attribute(css(".share.cuff[x='62']"), "y") == "10"
  expect text(tab, ".value") == "0% | 50% | 100% | £0 | £30 | £60 | £0 | £250 | £500"
  expect tab.attribute(css(".line.purse"), "points") == "56,124 56,124 62,106 68,72"
  expect tab.attribute(css(".line.plain-socks"), "points") == "62,70 62,70 68,75"
  expect tab.attribute(css(".line.fancy-socks"), "points") == "62,27 62,27 68,27"
}

fn ledger_rows(tab: BrowserTab) -> List<Text> {
  tab.texts(css("tbody td")).chunks(10).map(row => row.join(" "))
}

test "the ledger has a row for each year, newest first, and agrees with the purse" {
  tab = open_game()
  tab.click("Ledger")
  expect tab.is_visible("The first year's account is written up when it ends.")
  play_until(tab, "Spring 1882")
  expect ledger_rows(tab)
    == ["1881 13 2 £557 £60 £384 £0 £0 £0 £113", "1880 6 5 £486 £44 £384 £0 £0 £0 £58"]
  expect text(tab, "#purse, #profit") == "£291 | £113"
}

test "the ledger counts a machine's price and its upkeep" {
  tab = open_game()
  tab.click("Buy the treadle ribber for £100")
  tab.click("Ledger")
  play_until(tab, "Spring 1881")
  expect tab.texts(css("tbody td"))[6] == "£108"
}

test "the ledger's wages rise in 1900 and 1919" {
  tab = open_saved(in_1930_with(2000))
  for button in ["Look round", "Ledger"] { tab.click(button) }
  wages = Map.of(tab.texts(css("tbody td")).chunks(10).list(), row => (row[0], row[5]))
  for (year, paid) in [("1899", "£384"), ("1900", "£416"), ("1918", "£416"), ("1919", "£480")] {
    expect wages.get(year) == paid
  }
}

test "the year that sank the workshop is in the ledger and the purse's chart, and nowhere else" {
  tab = open_game()
  tab.click("Buy the treadle ribber for £100")
  for name in ["Martha", "Agnes", "Hannah"] { tab.click("Post {name} to legs") }
  tab.click("Ledger")
  play_until(tab, "Summer 1881")
  expect text(tab, "tbody td:first-child") == "1880"
  play_until(tab, "Winter 1881")
  expect text(tab, "#purse, #profit, #ending-title") == "−£292 | −£118 | The bank shuts the door"
  tab.click("Look round")
  expect ledger_rows(tab)[0] == "1881 (part year) 0 0 £0 £0 £288 £6 £0 £0 −£294"
  expect text(tab, "tbody td:last-child") == "−£294 | −£118"

  // The chart runs from £500 at 10 to −£500 at 160, so £120 is at 67, £2 at 84 and −£292 at 128.
  tab.click("Charts")
  expect tab.attribute(css(".line.purse"), "points") == "56,67 56,67 62,84 68,128"
  expect tab.count(css(".share")) == 5
  for line in [".line.plain-socks", ".line.fancy-socks"] {
    points = tab.attribute(css(line), "points") else panic("a line has no points")
    expect points.words().list().map(point => point.cut(',').0.text()) == ["62", "62"]
  }
}

test "a story that ends at the turn of a year has no part year" {
  tab = open_ending()
  tab.click("Look round")
  tab.click("Ledger")
  expect text(tab, "#date, #purse") == "Spring 1896 | £834"
  expect tab.texts(css("tbody td:first-child")) == List.filled_by(16, at => "{1895 - at}")
}

test "the ledger's last figures stand clear of its edge" {
  tab = open_saved(Player {}.play_until(1881))
  tab.click("Ledger")
  (row, figure) = (tab.bounding_box(css("tbody tr:has(b)")), tab.bounding_box(css("tbody b")))
  expect row.x + row.width - (figure.x + figure.width) >= 10.0
}

test "the chronicle lists what has happened, newest first" {
  tab = open_game()
  tab.click("Chronicle")
  expect tab.is_visible("Nothing has happened yet that's worth writing down.")
  tab.click("Apprentice Tom to toes")
  play_until(tab, "Spring 1884")
  expect tab.texts(css(".chronicle li")) == [
    "1884 Nan Sedgwick retires, and Clara takes the chair.",
    "1880 Martha has taught Tom to seam a toe.",
  ]
}

test "each name in the line of the heel is on a plate that's drawn over the curves" {
  set_time_limit(120s)
  tab = open_saved(Player { heel_turners: 6, best_mark: 3 }.play_until(1929))
  expect tab.count(css(".lesson")) > 10 and tab.count(css(".named ~ path")) == 0
  names = tab.texts(css(".name"))
  expect names.size == 24
  for at in 1..=names.size {
    plate = tab.bounding_box(css(".lineage > g:nth-of-type({at}) rect"))
    name = tab.bounding_box(css(".lineage > g:nth-of-type({at}) text"))
    expect plate.x < name.x and name.x + name.width < plate.x + plate.width
  }
}

test "the ledger's ten columns fit a small laptop" {
  tab = open_saved(Player {}.play_until(1890))
  tab.resize(1024, 700)
  tab.click("Ledger")
  expect tab.bounding_box(css("thead")).width <= tab.bounding_box(css(".records")).width
}
