// Ways of playing a whole game, with which the tests check that the game rewards what it should.
import ./calendar
import ./customers { Customer }
import ./floor { chairs }
import ./new_pairs { Mix }
import ./sock { Step }
import ./workshop { Workshop }

pub data Player {
  // How many people it likes to have who know the heel or are learning it.
  heel_turners: Int = 0,
  best_mark: Int = 0,
  mix: Mix = 1,
  accepts: List<Customer> = [],
}

// It accepts every order, and fills them all.
pub const eager = Player { heel_turners: 4, mix: 0, best_mark: 3, accepts: Customer.all.list() }

pub fn run_until(edit shop: Workshop, tick: Int) {
  while shop.now < tick and shop.outcome() is none { shop.tick() }
}

pub fn Player.play_until(self, year: Int) -> Workshop {
  var shop = Workshop()
  while shop.outcome() is none and shop.year() < year { @play_season(edit shop) }
  shop
}

pub fn Player.play_season(self, edit shop: Workshop) {
  @decide(edit shop)
  run_until(edit shop, shop.now + calendar.ticks_per_season)
}

pub fn Player.decide(self, edit shop: Workshop) {
  shop.set_mix(@mix)
  keep_taught(edit shop, :heel, @heel_turners)
  if @heel_turners > 0 and (@mix > 0 or @best_mark == 0) { keep_taught(edit shop, :leg, 2) }
  buy_machines(edit shop, @best_mark)
  for customer in @accepts { shop.accept(customer) }
}

// Those who retire within four years don't count, and there's one apprentice at a time.
fn keep_taught(edit shop: Workshop, step: Step, wanted: Int) {
  if shop.crew.knitters.any(knitter => knitter.lesson() is not none) { return }
  staying = chairs.filter(chair => last_year_of(shop, chair) > shop.year() + 4)
  if staying.count(chair => shop.crew.knitters[chair].knows(step)) >= wanted { return }
  pupils = staying.filter(chair => not shop.crew.knitters[chair].knows(step))
  pupil = pupils.max_by(chair => last_year_of(shop, chair)) else return
  shop.assign(pupil, step) catch _ { return }
}

fn last_year_of(shop: Workshop, chair: Int) -> Int {
  shop.crew.knitters[chair].person.retires_in() else 9999
}

fn buy_machines(edit shop: Workshop, best_mark: Int) {
  for step in [Step.leg, :cuff, :toe] {
    if shop.machines.mark(step) < best_mark { shop.buy(step) }
  }
}

pub fn winter_of(year: Int) -> Int { calendar.start_of(year) + 3 * calendar.ticks_per_season }

// Keeps everyone who knows a step to another, so that they forget it.
pub fn post_away_from(edit shop: Workshop, step: Step) {
  for knitter in shop.crew.who_knows(step) {
    if knitter.lesson() is none {
      shop.assign(knitter.person.chair, if knitter.knows(:heel) { :heel } else { :foot })
    }
  }
}
