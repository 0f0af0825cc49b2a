// Ways of playing a whole game, with which the tests check that the game rewards what it should.
import json { Json }

import ./calendar
import ./customers { Customer }
import ./floor { chairs }
import ./knitter { Knitter }
import ./orders { Mix }
import ./sock { Step }
import ./workshop { Workshop }

pub data Player {
  // How many people it likes to have who know the heel or are learning it.
  heel_turners: Int = 0,
  best_mark: Int = 0,
  mix: Mix = 1,
  accepts: List<Customer> = [],
}

pub fn run_until(edit shop: Workshop, tick: Int) {
  while shop.now < tick and shop.outcome() is none { shop.tick() }
}

pub fn Player.play_until(self, year: Int) -> Workshop {
  var shop = Workshop()
  while shop.outcome() is none and shop.year() < year { @play_season(edit shop) }
  shop
}

pub fn Player.play_season(self, edit shop: Workshop) {
  @decide(edit shop)
  run_until(edit shop, shop.now + calendar.ticks_per_season)
}

pub fn Player.decide(self, edit shop: Workshop) {
  shop.set_mix(@mix)
  keep_taught(edit shop, :heel, @heel_turners)
  if @heel_turners > 0 and (@mix > 0 or @best_mark == 0) { keep_taught(edit shop, :leg, 2) }
  buy_machines(edit shop, @best_mark)
  for customer in @accepts { shop.accept(customer) }
}

// Those who retire within four years don't count, and there's one apprentice at a time.
fn keep_taught(edit shop: Workshop, step: Step, wanted: Int) {
  if shop.crew.knitters.any(knitter => knitter.lesson() is not none) { return }
  staying = chairs.filter(chair => last_year_of(shop, chair) > shop.year() + 4)
  if staying.count(chair => shop.crew.knitters[chair].knows(step)) >= wanted { return }
  pupils = staying.filter(chair => not shop.crew.knitters[chair].knows(step))
  pupil = pupils.max_by(chair => last_year_of(shop, chair)) else return
  shop.assign(pupil, step) catch _ { return }
}

fn last_year_of(shop: Workshop, chair: Int) -> Int {
  shop.crew.knitters[chair].person.retires_in() else 9999
}

fn buy_machines(edit shop: Workshop, best_mark: Int) {
  for step in [Step.leg, :cuff, :toe] {
    if shop.machines.mark(step) < best_mark { shop.buy(step) }
  }
}

pub fn winter_of(year: Int) -> Int { calendar.start_of(year) + 3 * calendar.ticks_per_season }

// A game whose only decision was to accept the school's order as it arrived.
pub fn school_at(tick: Int) -> Workshop {
  var shop = Player {}.play_until(1884)
  shop.accept(:school)
  run_until(edit shop, tick)
  shop
}

pub fn in_1930_with(purse: Int) -> Workshop {
  with_purse(Player { heel_turners: 2, mix: 2 }.play_until(1930), purse)
}

// The same workshop, with its first year's takings altered to leave this purse.
pub fn with_purse(shop: Workshop, purse: Int) -> Workshop {
  first = shop.books.past[0]
  whole = json.encode(shop)
  (before, some(after)) = whole.cut_text("\"takings\":{first.takings}") else panic("no takings")
  text = "{before}\"takings\":{first.takings + purse - shop.books.purse}{after}"
  json.try_decode<Workshop>(text) else panic("the altered game can't be read")
}

// Keeps everyone who knows a step to another, so that they forget it.
pub fn post_away_from(edit shop: Workshop, step: Step) {
  for knitter in shop.crew.who_knows(step) {
    if knitter.lesson() is none {
      shop.assign(knitter.person.chair, if knitter.knows(:heel) { :heel } else { :foot })
    }
  }
}

// It's written just as a crew is.
data Seats is Json { knitters: List<Knitter> }

// The same workshop, but with nobody better at a step than this percentage.
pub fn with_rusty(shop: Workshop, step: Step, percent: u8) -> Workshop {
  var knitters = shop.crew.knitters
  for edit knitter in knitters {
    knitter.skills[Int(step)].level = min(knitter.skill(step).level, 100 * Int(percent))
  }

  text = json.encode(shop).replace(json.encode(shop.crew), json.encode(Seats { knitters }))
  json.try_decode<Workshop>(text) else panic("the altered game can't be read")
}

// In Spring 1905 this workshop has delivered four of Bond Street's pairs, and is losing the toe.
pub fn losing_the_toe() -> Workshop {
  var shop = Player { heel_turners: 5, mix: 0, best_mark: 2 }.play_until(1903)
  shop.accept(:bond_street)
  while shop.order_book.orders[0].delivered < 4 { shop.tick() }
  post_away_from(edit shop, :toe)
  run_until(edit shop, calendar.start_of(1905))
  post_away_from(edit shop, :toe)
  with_rusty(shop, :toe, 2)
}
