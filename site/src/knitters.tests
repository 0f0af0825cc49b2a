// The chairs, as a player sees and uses them.
import test_tabs { css }

import ./playing { open_game, play_until, text }

with test_tabs

test "each founder's skills are shown" {
  tab = open_game()
  expect text(tab, "#seat-0 .figure") == "60 | 65 | 85 | 60 | 70"
  expect text(tab, "#seat-1 .figure") == "45 | 60 | learn | 50 | learn"
}

test "a posted knitter gets quicker at that step, while their other skills fade" {
  tab = open_game()
  tab.click("Post Jonas to legs")
  expect text(tab, "#seat-1 .duty") == "Keeps to legs"
  play_until(tab, "Spring 1882")

  // Seven season's ends have each taken 2 from the unused skills.
  [cuff, leg, _, foot, _] = tab.texts(css("#seat-1 .figure")) else panic("a skill is missing")
  expect (cuff, foot) == ("↓31", "↓36")
  expect (leg.to_int() else 0) > 70
}

test "pressing the same step again frees a knitter, and pressing another moves them" {
  tab = open_game()
  tab.click("Post Jonas to legs")
  tab.click("Post Jonas to feet")
  expect text(tab, "#seat-1 [aria-pressed=true] .step") == "Foot"
  tab.click("Post Jonas to feet")
  expect text(tab, "#seat-1 .duty") == "Takes any job"
  expect tab.count(css("#seat-1 [aria-pressed=true]")) == 0
}

test "an apprentice puts down their sock, and can turn a heel two years later" {
  tab = open_game()
  tab.click("Apprentice Polly to heels")
  expect text(tab, "#seat-0 .duty, #seat-7 .duty") == "Teaching Polly | Taught by Martha"
  expect tab.count(css("#seat-7 .sock")) == 0 and tab.count(css(".thread")) == 7
  play_until(tab, "Winter 1881")
  expect text(tab, "#bench-heel .knowers") == "3 know how"
  play_until(tab, "Spring 1882")
  expect text(tab, "#bench-heel .knowers") == "4 know how"
  expect text(tab, "#seat-0 .duty, #seat-7 .duty") == "Takes any job | Takes any job"
  expect tab.is_visible("Post Polly to heels")
}

test "an apprenticeship that can't begin says why, and changes nothing" {
  tab = open_game()
  for name in ["Polly", "Tom", "Jonas", "Betty"] { tab.click("Apprentice {name} to heels") }
  expect tab.is_visible("Everyone who can turn a heel is busy teaching or learning.")
  expect text(tab, "#seat-3 .duty") == "Takes any job"
}
