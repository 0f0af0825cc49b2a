// The chairs, as a player sees and uses them.
import test_tabs { css }

import ./playing { open_game, open_saved, play_until, text }
import ./rules/players { Player }

with test_tabs

test "each founder's skills are shown" {
  tab = open_game()
  expect text(tab, "#seat-0 .figure") == "60 | 65 | 85 | 60 | 70"
  expect text(tab, "#seat-1 .figure") == "45 | 60 | learn | 50 | learn"
}

test "a posted knitter gets quicker at that step, while their other skills fade" {
  tab = open_game()
  tab.click("Post Jonas to legs")
  expect text(tab, "#seat-1 .duty") == "Keeps to legs"
  play_until(tab, "Spring 1882")

  // Seven season's ends have each taken 2 from the unused skills.
  [cuff, leg, _, foot, _] = tab.texts(css("#seat-1 .figure")) else panic("a skill is missing")
  expect (cuff, foot) == ("↓31", "↓36")
  expect (leg.to_int() else 0) > 70
}

test "pressing the same step again frees a knitter, and pressing another moves them" {
  tab = open_game()
  tab.click("Post Jonas to legs")
  tab.click("Post Jonas to feet")
  expect text(tab, "#seat-1 [aria-pressed=true] .step") == "Foot"
  tab.click("Post Jonas to feet")
  expect text(tab, "#seat-1 .duty") == "Takes any job"
  expect tab.count(css("#seat-1 [aria-pressed=true]")) == 0
}

test "an apprentice puts down their sock, and can turn a heel two years later" {
  tab = open_game()
  tab.click("Apprentice Polly to heels")
  expect text(tab, "#seat-0 .duty, #seat-7 .duty") == "Teaching Polly | Taught by Martha"
  expect tab.count(css("#seat-7 .sock")) == 0 and tab.count(css(".thread")) == 7
  play_until(tab, "Winter 1881")
  expect text(tab, "#bench-heel .knowers") == "3 know how"
  play_until(tab, "Spring 1882")
  expect text(tab, "#bench-heel .knowers") == "4 know how"
  expect text(tab, "#seat-0 .duty, #seat-7 .duty") == "Takes any job | Takes any job"
  expect tab.is_visible("Post Polly to heels")
}

test "an apprenticeship that can't begin says why, and changes nothing" {
  tab = open_game()
  for name in ["Polly", "Tom", "Jonas", "Betty"] { tab.click("Apprentice {name} to heels") }
  expect tab.is_visible("Everyone who can turn a heel is busy teaching or learning.")
  expect text(tab, "#seat-3 .duty") == "Takes any job"
}

test "a teacher can't be apprenticed, and nobody's duty changes" {
  tab = open_game()
  for name in ["Jonas", "Tom"] { tab.click("Apprentice {name} to toes") }
  expect text(tab, ":is(#seat-0, #seat-1, #seat-4, #seat-6) .duty")
    == "Teaching Jonas | Taught by Martha | Taught by Nan | Teaching Tom"
  duties = text(tab, ".duty")
  tab.click("Apprentice Nan to heels")
  expect tab.is_visible("Nan has an apprentice, and can't be one too.")
  expect text(tab, ".duty") == duties
}

test "an apprentice's bar shows how much of the step they've learned" {
  tab = open_game()
  tab.click("Apprentice Polly to heels")
  play_until(tab, "Spring 1881")
  expect text(tab, "#seat-7 .skill.heel .figure") == "50% learned"
  expect tab.attribute(css("#seat-7 .skill.heel .level"), "style") == "width: 50%;"
}

test "a step that nobody knows is marked as lost, and can't be learned" {
  tab = open_saved(Player { heel_turners: 5, best_mark: 3 }.play_until(1915))
  expect text(tab, "#bench-cuff .knowers") == "A lost art"
  expect tab.texts(css(".skill.cuff .figure")) == List.filled(8, "lost".text())
  tab.click("Apprentice Peggy to cuffs")
  expect tab.is_visible("Nobody is left who can rib a cuff, so nobody can learn to.")
  expect text(tab, "#seat-0 .duty") == "Takes any job"
}

test "a knitter's thread starts under the pile that they're working from" {
  tab = open_game()
  tab.click("Post Martha to heels")

  // The heel's bench is the third of six and a half, so it runs from 369 to 554 of the 1,200.
  expect (tab.attribute(css(".thread:first-of-type"), "d") else "").starts_with("M442 0")
  expect tab.count(css("#seat-0 .piece")) == 3
}

test "a knitter with nothing to do dozes" {
  tab = open_game()
  expect tab.count(css(".snore")) == 0
  for name in ["Martha", "Agnes", "Hannah"] { tab.click("Post {name} to cuffs") }
  play_until(tab, "Spring 1881")
  expect tab.count(css("#seat-0 .snore")) == 1 and tab.count(css("#seat-0 .sock")) == 0
}

test "what a parent has let fade comes down to their heir faded" {
  set_time_limit(120s)
  tab = open_game()
  tab.click("Post Martha to heels")
  play_until(tab, "Winter 1885")
  expect text(tab, "#seat-0 .skill:not(.heel) .figure") == "↓16 | ↓21 | ↓16 | ↓26"
  play_until(tab, "Spring 1886")
  expect text(tab, "#seat-0 h3, #seat-0 .figure") == "Edith Alderson | 14 | 19 | learn | 30 | 24"
}

test "a skilled parent's heir arrives as a beginner" {
  tab = open_saved(Player {}.play_until(1883))
  play_until(tab, "Winter 1883")
  figures = tab.texts(css("#seat-6 .figure")).filter_map(figure => figure.replace("↓", "").to_int())
  expect figures.count(figure => figure > 60) == 4
  play_until(tab, "Spring 1884")
  expect text(tab, "#seat-6 h3, #seat-6 .figure") == "Clara Sedgwick | 30 | 30 | learn | 30 | 30"
}
