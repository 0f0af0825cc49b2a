// The advice, the news, and the clock stopping for trouble.
import test_tabs { css }

import ./playing { open_game, open_saved, play_to_next_stop, play_until, text }
import ./rules/players { Player }

with test_tabs

test "the news tells of mills, retirements and purchases" {
  set_time_limit(120s)
  tab = open_game()
  expect text(tab, "#news li") == "1880 The carrier takes every pair to market."
  play_until(tab, "Spring 1887")
  expect tab.texts(css("#news li")) == [
    "1887 A hosiery mill opens down the valley.",
    "1886 Martha Alderson retires, and Edith takes the chair.",
  ]
  tab.click("Buy the treadle seamer for £110")
  expect tab.texts(css("#news li"))[1] == "1887 The treadle seamer comes up on the carrier's cart."
}

test "the clock stops while there's still time to save the heel, and once more at the last chance" {
  set_time_limit(120s)
  tab = open_game()
  tab.click("8×")
  for date in ["Spring 1881", "Spring 1884", "Spring 1885", "Spring 1892"] {
    expect play_to_next_stop(tab) == date
  }

  expect text(tab, "#advice.trouble b")
    == "When Hannah retires in 1896, nobody will know how to turn a heel."
  expect play_to_next_stop(tab) == "Spring 1893"
  expect play_to_next_stop(tab) == "Autumn 1893"
  expect text(tab, ".toast").starts_with("The clock has stopped. When Hannah retires in 1896")
  tab.click("Apprentice Edith to heels")
  expect tab.count(css("#advice.trouble")) == 0
}

test "once it's too late to teach the heel, an apprentice changes nothing and the clock runs on" {
  set_time_limit(120s)
  too_late = "When Hannah retires in 1896, nobody will know how to turn a heel. | "
    + "There's no longer time to teach anyone."
  tab = open_game()
  play_until(tab, "Spring 1895")
  expect text(tab, "#advice :is(b, span)") == too_late
  tab.click("Apprentice Edith to heels")
  expect text(tab, "#advice :is(b, span)") == too_late

  expect play_to_next_stop(tab) == "Spring 1896"
  expect text(tab, "#purse, #ending-title, #bench-heel .waiting b")
    == "£672 | Nobody can turn a heel | 45"
  for button in ["Look round", "Chronicle"] { tab.click(button) }
  expect tab.texts(css(".chronicle li"))[0]
    == "1896 Edith has lost a teacher, and can't yet turn a heel."
}

// Hannah retires in 1896, and Edith is the only other who has learned.
test "the clock stops while there's still time if the heel's successor is forgetting it" {
  set_time_limit(120s)
  tab = open_saved(Player {}.play_until(1889))
  tab.click("Apprentice Edith to heels")
  play_until(tab, "Spring 1891")
  tab.click("Post Edith to legs")
  for date in ["Spring 1893", "Summer 1893"] { expect play_to_next_stop(tab) == date }
  expect text(tab, "#date, #seat-0 .heel .figure") == "Summer 1893 | ↓14"
  expect text(tab, "#advice.trouble b") == "Edith has nearly forgotten how to turn a heel."

  tab.click("Post Edith to heels")
  expect tab.count(css("#advice.trouble")) == 0
  play_until(tab, "Summer 1896")
  expect text(tab, "#bench-heel .knowers") == "1 knows how"
}

test "posting every heel turner elsewhere is pointed out at once" {
  tab = open_game()
  for name in ["Martha", "Agnes", "Hannah"] { tab.click("Post {name} to legs") }
  expect text(tab, "#advice b") == "Socks are waiting at the heel, and nobody will take them."
  tab.click("Post Agnes to legs")
  expect tab.count(css("#advice.trouble")) == 0
}

test "the clock stops for a trouble that was mended and has come back" {
  tab = open_saved(Player { best_mark: 1 }.play_until(1885))
  for name in ["Martha", "Agnes", "Hannah"] { tab.click("Post {name} to legs") }
  expect play_to_next_stop(tab) == "Summer 1885"

  // Martha retires three seasons later.
  tab.click("Post Martha to heels")
  expect play_to_next_stop(tab) == "Spring 1886"
  expect text(tab, "#advice b") == "Socks are waiting at the heel, and nobody will take them."
}

test "a warning about the heel doesn't hide other trouble" {
  tab = open_saved(Player { mix: 4 }.play_until(1891))
  expect play_to_next_stop(tab) == "Spring 1892"
  tab.click("Post Hannah to legs")

  var stops = List<Text>()
  while stops.size < 6 and tab.count(css(".ending")) == 0 {
    _ = play_to_next_stop(tab)
    stops.push(text(tab, "#advice b"))
  }

  expect stops.first() == "Socks are waiting at the heel, and nobody will take them."
  expect stops.any(troubles => troubles.contains("The workshop is deep in debt."))
  expect text(tab, "#ending-title") == "The bank shuts the door"
}

test "the advice and the bench both point to the heel when it holds everything up" {
  set_time_limit(120s)
  tab = open_game()
  expect tab.count(css(".jammed")) == 0
  tab.click("Buy the treadle ribber for £100")
  play_until(tab, "Spring 1884")
  tab.click("Buy the treadle frame for £260")
  play_until(tab, "Spring 1888")
  expect text(tab, "#advice b") == "The heel is holding everything up."
  expect text(tab, ".jammed h2") == "Heel"
}

test "the advice doesn't call for a machine that isn't made, or hands that have lost the art" {
  tab = open_saved(Player { heel_turners: 6, mix: 0, best_mark: 3 }.play_until(1922))
  tab.click("All")
  play_until(tab, "Spring 1924")
  expect text(tab, "#bench-leg .knowers, #bench-leg .next-machine")
    == "A lost art | There's none faster"
  expect text(tab, "#advice b") == "The leg is holding everything up."
  expect text(tab, "#advice span") == "A fancy leg takes twice as long, so knit fewer fancy socks."
}

test "the mills that the news tells of can be seen through the windows" {
  tab = open_saved(Player { heel_turners: 2 }.play_until(1900))
  expect text(tab, "#news li").starts_with("1900 The cycling craze is over. A third mill opens.")
  expect tab.count(css(".mill")) == 3 and tab.count(css(".fleece")) == 3
}
