// Workshops that would be hard to reach by playing, made by altering a save.
import json { Json }

import ./knitter { Knitter }
import ./sock { Step }
import ./workshop { Workshop }

// The same workshop, with its first year's takings altered to leave this purse.
pub fn with_purse(shop: Workshop, purse: Int) -> Workshop {
  first = shop.books.past[0]
  whole = json.encode(shop)
  (before, some(after)) = whole.cut_text("\"takings\":{first.takings}") else panic("no takings")
  text = "{before}\"takings\":{first.takings + purse - shop.books.purse}{after}"
  json.try_decode<Workshop>(text) else panic("the altered game can't be read")
}

// It's written just as a crew is.
data Seats is Json { knitters: List<Knitter> }

// The same workshop, but with nobody better at a step than this percentage.
pub fn with_rusty(shop: Workshop, step: Step, percent: u8) -> Workshop {
  var knitters = shop.crew.knitters
  for edit knitter in knitters {
    knitter.skills[Int(step)].level = min(knitter.skill(step).level, 100 * Int(percent))
  }

  text = json.encode(shop).replace(json.encode(shop.crew), json.encode(Seats { knitters }))
  json.try_decode<Workshop>(text) else panic("the altered game can't be read")
}
