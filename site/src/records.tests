// The charts and tables below the workshop.
import test_tabs { css }

import ./playing { open_game, play_until, text }

with test_tabs

test "the line of the heel runs from teacher to pupil, and stops at a retirement" {
  tab = open_game()
  tab.click("Apprentice Polly to heels")
  play_until(tab, "Spring 1887")

  // A year is 20 wide from 80, and a chair is 30 high from 44.
  expect tab.attribute(css(".lineage .lesson"), "d") == "M80 44c20 0 20 210 40 210"
  for course in ["M80 44H200", "M80 104H220", "M80 194H220", "M120 254H220"] {
    expect tab.count(css(".knowing[d='{course}']")) == 1
  }

  expect tab.count(css(".knowing")) == 4 and tab.count(css(".ahead")) == 3
  expect tab.count(css(".ahead[d='M220 254H500']")) == 1
  expect (tab.attribute(css(".lineage"), "aria-label") else "").ends_with(
    "Polly learned it from Martha in 1882."
  )
}
