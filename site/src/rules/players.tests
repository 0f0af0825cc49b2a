// Ways of playing a whole game, with which the tests check that the game rewards what it should.
import json

import ./calendar
import ./floor { chairs }
import ./orders { Mix }
import ./sock { Step }
import ./workshop { Workshop }

pub data Player {
  // How many people it likes to have who know the heel or are learning it.
  heel_turners: Int = 0,
  best_mark: Int = 0,
  mix: Mix = 1,
}

pub fn run_until(edit shop: Workshop, tick: Int) {
  while shop.now < tick and shop.outcome() is none { shop.tick() }
}

pub fn Player.play_until(self, year: Int) -> Workshop {
  var shop = Workshop()
  while shop.outcome() is none and shop.year() < year { @play_season(edit shop) }
  shop
}

pub fn Player.play_season(self, edit shop: Workshop) {
  @decide(edit shop)
  run_until(edit shop, shop.now + calendar.ticks_per_season)
}

pub fn Player.decide(self, edit shop: Workshop) {
  shop.set_mix(@mix)
  keep_taught(edit shop, :heel, @heel_turners)
  if @heel_turners > 0 and (@mix > 0 or @best_mark == 0) { keep_taught(edit shop, :leg, 2) }
  buy_machines(edit shop, @best_mark)
}

// Those who retire within four years don't count, and there's one apprentice at a time.
fn keep_taught(edit shop: Workshop, step: Step, wanted: Int) {
  if shop.crew.knitters.any(knitter => knitter.lesson() is not none) { return }
  staying = chairs.filter(chair => last_year_of(shop, chair) > shop.year() + 4)
  if staying.count(chair => shop.crew.knitters[chair].knows(step)) >= wanted { return }
  pupils = staying.filter(chair => not shop.crew.knitters[chair].knows(step))
  pupil = pupils.max_by(chair => last_year_of(shop, chair)) else return
  shop.assign(pupil, step) catch _ { return }
}

fn last_year_of(shop: Workshop, chair: Int) -> Int {
  shop.crew.knitters[chair].person.retires_in() else 9999
}

fn buy_machines(edit shop: Workshop, best_mark: Int) {
  for step in [Step.leg, :cuff, :toe] {
    if shop.machines.mark(step) < best_mark { shop.buy(step) }
  }
}

// A workshop that has reached 1930, with its first year's takings altered to leave this purse.
pub fn in_1930_with(purse: Int) -> Workshop {
  shop = Player { heel_turners: 2, mix: 2 }.play_until(1930)
  first = shop.books.past[0]
  whole = json.encode(shop)
  (before, some(after)) = whole.cut_text("\"takings\":{first.takings}") else panic("no takings")
  text = "{before}\"takings\":{first.takings + purse - shop.books.purse}{after}"
  json.try_decode<Workshop>(text) else panic("the altered game can't be read")
}
