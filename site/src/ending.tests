// How a game ends, and begins again.
import test_tabs { css, wait }

import ./playing { open_ending, open_game, open_saved, play_until, text }
import ./rules/forging { with_rusty }
import ./rules/players { Player }
import ./rules/samples { in_1930_with }

with test_tabs

test "with no apprentices the story ends in 1896, and nothing more can be done but start again" {
  set_time_limit(120s)
  tab = open_game()
  play_until(tab, "Spring 1896")
  expect text(tab, "#ending-title") == "Nobody can turn a heel"
  waiting = text(tab, "#bench-heel .waiting b")
  expect text(tab, ".story")
    == "Hannah Metcalfe was the last who knew. "
      + "The workshop closed with {waiting} socks still waiting for a heel."
  pairs = text(tab, "#pairs-sold").replace(" pairs sold", "")
  expect text(tab, ".ending dd") == "1896 | {text(tab, "#purse")} | {pairs} | 4 of 5"

  tab.click("Look round")
  expect text(tab, "#bench-heel .knowers") == "A lost art"
  for control in ["Play", "Apprentice Edith to heels", "Buy the treadle ribber for £100", "All"] {
    expect tab.is_disabled(control)
  }

  tab.click("How it ended")
  tab.click("Start again in 1880")
  tab.click("Start afresh")
  wait(10s)
  expect text(tab, "#date") == "Spring 1880" and text(tab, "#purse") == "£120"
  expect tab.count(css(".ending")) == 0 and tab.count(css(".heap .sock")) == 40
  expect text(tab, "#seat-0 h3") == "Martha Alderson"
}

test "a workshop whose heel turners are all posted away goes bankrupt" {
  tab = open_game()
  for name in ["Martha", "Agnes", "Hannah"] { tab.click("Post {name} to legs") }
  tab.click("8×")
  for _ in 0..6 {
    if tab.count(css(".ending")) == 0 { tab.click("Play") }
    wait(4s)
  }

  expect text(tab, "#ending-title") == "The bank shuts the door"
}

test "the story ends when the foot is forgotten, and counts the socks that wait for one" {
  var shop = Player {}.play_until(1882)
  for knitter in shop.crew.who_knows(:foot) {
    shop.assign(knitter.person.chair, if knitter.knows(:heel) { :heel } else { :leg })
  }

  shop = with_rusty(shop, :foot, 2)
  while shop.outcome() is none { shop.tick() }
  tab = open_saved(shop)
  expect text(tab, "#ending-title, #bench-heel .knowers") == "Nobody can knit a foot | 3 know how"
  waiting = text(tab, "#bench-foot .waiting b")
  expect text(tab, ".story")
    == "It was the easy part, so nobody kept it up. "
      + "The workshop closed with {waiting} socks still waiting for a foot."
}

test "starting again in the middle of a game asks first" {
  tab = open_game()
  tab.click("Buy the treadle ribber for £100")
  tab.click("Start again")
  tab.press("escape")
  expect text(tab, "#purse") == "£20"
  tab.click("Start again")
  tab.click("Start afresh")
  expect text(tab, "#purse") == "£120" and tab.count(css(".mark-1")) == 0
}

test "the ending asks before it starts again or goes back, and declining changes nothing" {
  set_time_limit(120s)
  tab = open_game()
  play_until(tab, "Spring 1896")
  at_the_end =
    "Spring 1896 | £834 | Look round | Go back to 1885 | Go back to 1890 | " + "Start again in 1880"

  tab.click("Start again in 1880")
  expect text(tab, "#date") == "Spring 1896"
  expect tab.is_visible("This workshop, its records and every year to go back to will be gone.")
  tab.click("Cancel")
  tab.click("Go back to 1890")
  expect tab.is_visible(
    "All that has happened since Spring 1890 will be gone, with any later year to go back to."
  )
  tab.press("escape")
  expect tab.count(css(".confirm")) == 0
  expect text(tab, "#date, #purse, .ending footer button") == at_the_end
  tab.reload()
  expect text(tab, "#date, #purse, .ending footer button") == at_the_end

  tab.click("Go back to 1890")
  tab.click("Go back")
  expect text(tab, "#date, #purse") == "Spring 1890 | £862" and tab.count(css("dialog")) == 0
}

test "pressing Enter twice at the ending doesn't agree to anything" {
  tab = open_ending()
  tab.focus(each("Start again in 1880", "Go back to 1890"))
  tab.press("enter")
  expect tab.count(css(".confirm")) == 1
  tab.press("enter")
  expect tab.count(css(".confirm")) == 0
  expect text(tab, "#date, #ending-title") == "Spring 1896 | Nobody can turn a heel"
}

test "the goal is to keep the workshop open" {
  expect text(open_game(), "#advice b")
    == "Keep the workshop open until 1930, with someone who can still turn a heel."
}

test "a workshop that lasts is told what it owes, if it owes anything" {
  story =
    "Peggy and Stanley can still turn a heel. It came down from Hannah to Florrie to Peggy to "
      + "Stanley. The village could still make a whole sock by hand."
  (purse, ending) = each(
    (-76, "Hanging by a thread | The workshop is still open, though it owes £76. {story}"),
    (0, "Making ends meet | {story}"),
  )
  tab = open_saved(in_1930_with(purse))
  expect text(tab, "#date, #ending-title, .story") == "Spring 1930 | {ending}"
}

test "a workshop that lasts gets its title from its purse" {
  set_time_limit(120s)
  (purse, title) = each(
    (1999, "Making ends meet"),
    (2000, "A going concern"),
    (5999, "A going concern"),
    (6000, "The pride of the valley"),
    (9999, "The pride of the valley"),
    (10_000, "The best socks in England"),
    (21_999, "The best socks in England"),
    (22_000, "By royal appointment"),
  )
  expect text(open_saved(in_1930_with(purse)), "#ending-title") == title
}

test "the ending says so if no order was filled" {
  tab = open_saved(Player { accepts: [:cyclists] }.play_until(1930))
  expect text(tab, "#date, #purse, .orders-filled") == "Spring 1896 | £1,022 | No order was filled."
}

// The chart is 1,104 units wide, and its text is 14.5 high.
test "the ending's line of the heel has text of at least 12px, on a phone too" {
  tab = open_ending()
  tab.resize(each(360, 1024, 1280), 800)
  expect 14.5 * tab.bounding_box(css(".ending .lineage")).width / 1104.0 >= 12.0
  for (kind, words) in [(".name", "Martha"), (".surname", "Alderson"), (".year", "1880")] {
    expect tab.bounding_box(css(".ending {kind}", text: words)).height >= 13.0
  }
}

test "How it ended doesn't cover the advice" {
  tab = open_ending()
  tab.resize(each(320, 390, 700, 1280), 800)
  tab.click("Look round")
  (board, advice) = (tab.bounding_box(css("#advice")), tab.bounding_box(css("#advice p")))
  expect advice.x + advice.width < tab.bounding_box("How it ended").x
  expect advice.height <= board.height
}
