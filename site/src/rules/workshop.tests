import ./floor { chairs }
import ./names { martha }
import ./players { Player, run_until }
import ./referee { tick_and_check }

test "a season's wages and upkeep are paid at its end" {
  var shop = Workshop()
  shop.buy(:cuff)
  expect shop.books.purse == 20
  run_until(edit shop, 99)
  expect shop.books.current.spent_on(:wages) == 0
  shop.tick()
  expect (shop.books.current.spent_on(:wages), shop.books.current.spent_on(:upkeep)) == (96, 2)
  expect shop.books.current.spent_on(:wool) == 2 * (shop.floor.socks_begun - 48)
}

test "a machine can't be bought on credit, before it's invented, or for the heel" {
  var shop = Workshop()
  shop.buy(:leg)
  shop.buy(:heel)
  expect shop == Workshop()

  shop = Player { heel_turners: 4, best_mark: 1 }.play_until(1895)
  shop.buy(:cuff)
  expect shop.books.purse > 300 and shop.machines.mark(:cuff) == 1
  run_until(edit shop, calendar.start_of(1896))
  shop.buy(:cuff)
  expect shop.machines.mark(:cuff) == 2
}

test "a workshop that teaches nobody loses the heel in 1896, and time stops" {
  var shop = Player {}.play_until(1930)
  expect shop.outcome() == Outcome.lost(:heel) and shop.now == calendar.start_of(1896)
  shop.tick()
  expect shop.now == calendar.start_of(1896)
}

test "plain socks knitted by hand can't stand up to the mills" {
  expect Player { heel_turners: 2, mix: 0 }.play_until(1930).outcome() == :bankrupt
}

test "machines pay only if enough people are taught the heel" {
  few = Player { heel_turners: 2, mix: 0, best_mark: 3 }.play_until(1930)
  many = Player { heel_turners: 5, mix: 0, best_mark: 3 }.play_until(1930)
  expect few.outcome() == :bankrupt
  expect many.outcome() == :endured and many.books.purse > 2000
}

test "each faster set of machines leaves more of the handwork at the heel" {
  shares = [0, 1, 2, 3].map(best_mark => {
    shop = Player { heel_turners: 5, best_mark }.play_until(1930)
    shop.books.past.last()?.hand_share(:heel) else 0
  })

  expect 15 < shares[0] < shares[1] < shares[2] < shares[3]
}

test "with machines and few who can turn a heel, the socks heap up at the heel" {
  shop = Player { best_mark: 1 }.play_until(1893)
  expect shop.floor.pile(:heel).size > 35
}

test "a Jacquard frame takes every leg, until nobody remembers how to knit one" {
  var shop = Player { heel_turners: 6, mix: 0, best_mark: 3 }.play_until(1930)
  expect not shop.crew.knows(:leg)
  shop.set_mix(2)
  expect shop.mix == 2
}

test "fancy socks are unraveled when the last who could knit their legs has forgotten how" {
  var shop = Player { heel_turners: 4, best_mark: 1 }.play_until(1885)

  // Everyone is kept from the leg, so little is sold, and a gift at each tick keeps the bank away.
  while shop.crew.knows(:leg) and shop.now < calendar.start_of(1900) {
    for chair in chairs {
      knitter = copy shop.crew.knitters[chair]
      shop.assign(chair, if knitter.knows(:heel) { :heel } else { :foot })
    }

    shop.books.sell_pair(:plain, 2)
    shop.tick()
  }

  expect shop.floor.socks_unraveled > 0 and shop.mix == 0
  expect shop.floor.pile(:leg).all(sock => sock.design.style == :plain)
  shop.set_mix(2)
  expect shop.mix == 0
}

test "a Jacquard frame is the only machine that lowers the fancy price" {
  var shop = Player { heel_turners: 5, best_mark: 2 }.play_until(1912)
  before = shop.price(:fancy)
  shop.buy(:cuff)
  expect shop.machines.mark(:cuff) == 3 and shop.price(:fancy) == before
  shop.buy(:leg)
  expect shop.price(:fancy) < before
}

test "the story ends if the foot is forgotten, even while someone can turn a heel" {
  var shop = Workshop(), news = List<News>()
  for season in 1..=40 {
    shop.crew.practice(martha, :heel, season * ticks_per_season)
    shop.crew.pass_season(season * ticks_per_season, edit news)
  }

  expect shop.outcome() == Outcome.lost(:foot)
}

// In this game Agnes finishes a heel at the very tick that Martha retires with an older one in
// hand.
test "a sock that's put down at a retirement keeps its turn" {
  var shop = Workshop()
  for (tick, step) in [(0, Step.cuff), (434, :toe), (836, :leg)] {
    run_until(edit shop, tick)
    shop.buy(step)
  }

  while shop.outcome() is none { tick_and_check(edit shop) }
}
