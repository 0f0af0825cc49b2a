// Generated games, with the referee watching every tick.
import json
import random

import ./advice { advise }
import ./calendar { ticks_per_season, ticks_per_year }
import ./customers { Customer }
import ./floor { Chair }
import ./forging { with_rusty }
import ./names { agnes, polly }
import ./new_pairs { Mix }
import ./players { Player, eager, post_away_from, run_until }
import ./referee { check_until, send_and_check }
import ./sock { Step }
import ./workshop { Outcome, Workshop }

type Move =
  | assign(Chair, Step)
  | set_free(Chair)
  | buy(Step)
  | mix(Mix)
  | accept
  | send_to_mill
  | wait(u8)

fn make(edit shop: Workshop, move: Move) {
  match move {
    :assign(chair, step) => shop.assign(chair, step) catch _ { return }
    :set_free(chair) => shop.set_free(chair)
    :buy(step) => shop.buy(step)
    :mix(mix) => shop.set_mix(mix)
    :accept => if shop.offer() is some(customer) { shop.accept(customer) }
    :send_to_mill => for customer in Customer.all { send_and_check(edit shop, customer) }
    :wait(ticks) => check_until(edit shop, shop.now + ticks)
  }
}

// The page saves, advises and shows the ledger at any point, so all have to work wherever a game
// stops.
fn check_it_can_be_left(shop: Workshop) {
  expect json.try_decode<Workshop>(json.encode(shop)) == shop
  expect (advise(shop) == :story_is_over) == (shop.outcome() is not none)
  if shop.outcome() is none {
    expect shop.ledger().size == shop.now / ticks_per_year
  } else {
    expect shop.ledger().size == Int(shop.now).ceil_div(ticks_per_year)
  }
}

test "whatever the player does, jobs go to the longest waiting and every pair is sold" (
  moves: List<Move>,
) {
  var shop = Workshop()
  for move in moves { make(edit shop, move) }
  check_it_can_be_left(shop)
}

// Generated moves seldom last as long as four years, so they also begin a season before each of
// these.
type Turning =
  | teacher_retires
  | heel_is_lost
  | steam_arrives
  | toe_is_lost
  | leg_is_lost
  | bank_forecloses
  | electricity_arrives
  | last_handover
  | story_ends

fn season_before(player: Player, tick: Int) -> Workshop {
  var shop = Workshop()
  while shop.now < tick - ticks_per_season and shop.outcome() is none {
    player.play_season(edit shop)
  }

  shop
}

// The frame does the plain legs, and those who could knit a fancy one are kept from it.
fn forgetting_the_leg() -> Workshop {
  player = Player { heel_turners: 5, mix: 0, best_mark: 2 }
  var shop = player.play_until(1902)
  while shop.outcome() is none {
    post_away_from(edit shop, :leg)
    var next = copy shop
    run_until(edit next, shop.now + ticks_per_season)
    if not next.crew.knows(:leg) { break }
    shop = next
  }

  shop.set_mix(4)
  shop
}

fn eve_of(turning: Turning) -> Workshop {
  thriving = Player { heel_turners: 5, best_mark: 3 }
  match turning {
    :teacher_retires => {
      var shop = season_before(Player {}, calendar.start_of(1886))
      shop.assign(polly, :heel)
      shop
    }
    :heel_is_lost => season_before(Player { best_mark: 1 }, calendar.start_of(1896))
    :steam_arrives => season_before(thriving, calendar.start_of(1896))
    :toe_is_lost => season_before(thriving, 8800)
    :leg_is_lost => forgetting_the_leg()
    :bank_forecloses => {
      player = Player { heel_turners: 2, mix: 0 }
      season_before(player, player.play_until(1930).now)
    }
    :electricity_arrives => season_before(thriving, calendar.start_of(1912))
    :last_handover => season_before(thriving, calendar.start_of(1926))
    :story_ends => season_before(thriving, calendar.start_of(1930))
  }
}

fn has_happened(turning: Turning, shop: Workshop) -> Bool {
  match turning {
    :teacher_retires => shop.crew.knitters[polly].lesson()?.teacher == agnes
    :heel_is_lost => shop.outcome() == Outcome.lost(:heel)
    :steam_arrives => shop.machines.mark(:leg) == 2
    :toe_is_lost => not shop.crew.knows(:toe)
    :leg_is_lost => shop.floor.socks_unraveled > 0
    :bank_forecloses => shop.outcome() == :bankrupt
    :electricity_arrives => shop.machines.mark(:leg) == 3
    :last_handover => shop.crew.knitters.all(knitter => knitter.person.generation == 2)
    :story_ends => shop.outcome() == :endured
  }
}

// If the game is retuned, this says which of the starts no longer comes before what it's named for.
test "each turning point comes a season after its eve" {
  turning = Turning.all[each(0..Turning.all.size)]
  var shop = eve_of(turning)
  expect shop.outcome() is none and not has_happened(turning, shop)
  check_until(edit shop, shop.now + ticks_per_season)
  shop.buy(:leg)
  expect has_happened(turning, shop)
}

test "fancy socks whose cuffs are in hand when the leg is lost don't wait at the leg" {
  var shop = eve_of(:leg_is_lost)
  run_until(edit shop, shop.now + ticks_per_season)
  unraveled = shop.floor.socks_unraveled
  fancy_cuffs =
    shop.floor.in_hand.count((_, sock) => sock.design.style == :fancy and sock.step == :cuff)
  expect fancy_cuffs > 0
  for _ in 1..ticks_per_season {
    shop.tick()
    expect advise(shop) != :nobody_is_on(:leg)
  }

  expect shop.floor.socks_unraveled == unraveled + fancy_cuffs
}

test "the rules hold whatever the player does around a turning point" (
  turning: Turning,
  before: List<Move>,
  after: List<Move>,
) {
  var shop = eve_of(turning)
  turns_at = shop.now + ticks_per_season
  for move in before { make(edit shop, move) }
  check_until(edit shop, turns_at)
  for move in after { make(edit shop, move) }
  check_until(edit shop, shop.now + ticks_per_season)
  check_it_can_be_left(shop)
}

// A whole game, in which a scripted player keeps things going and someone else meddles.
fn play_meddled_game(seed: u32, accepts: [Customer] = [], uses_mill: Bool = false) -> Workshop {
  var rng = random.new(seed), shop = Workshop()
  player = Player {
    heel_turners: 2 + rng.below(5),
    best_mark: rng.below(4),
    mix: rng.below(3),
    accepts,
  }

  while shop.outcome() is none {
    player.decide(edit shop)
    (chair, step) = (rng.below(8), Step.all[rng.below(5)])
    move: Move = match rng.below(8) {
      0 | 1 => :assign(chair, step)
      2 => :buy(step)
      3 => :mix(rng.below(5))
      else => :set_free(chair)
    }

    make(edit shop, move)
    while uses_mill and rng.below(5) < 2 { make(edit shop, :send_to_mill) }
    check_until(edit shop, shop.now + 1 + rng.below(ticks_per_year / 2))
  }

  check_it_can_be_left(shop)
  shop
}

test "the rules hold all through a game that's meddled with" (seed: u32) {
  _ = play_meddled_game(seed)
}

test "meddled games reach the late years, and what only happens in them" {
  games = List.filled_by(12, seed => play_meddled_game(u32(seed)))
  news = games.flat_map(shop => shop.chronicle.map(entry => entry.news))
  expect games.count(shop => shop.outcome() == :endured) >= 6
  expect games.any(shop => shop.outcome() == :bankrupt)
  expect news.count(item => item is :died_out(_)) >= 6
  expect news.count(item => item == :bought(:leg, 3)) >= 3
}

// Each offer is as likely as not to be accepted.
fn play_game_with_orders(seed: u32, uses_mill: Bool = false) -> Workshop {
  play_meddled_game(
    seed,
    accepts: Customer.all.filter(customer => (seed >> Int(customer)) & 1 == 1),
    uses_mill: uses_mill,
  )
}

test "the rules hold all through a game with orders" (seed: u32) { _ = play_game_with_orders(seed) }

test "games with orders reach every customer, and fill, miss and refuse orders" {
  games = List.filled_by(12, seed => play_game_with_orders(u32(1023 + 1024 * seed)))
  news = games.flat_map(shop => shop.chronicle.map(entry => entry.news))
  expect Customer.all.all(customer => news.has(:accepted(customer)))
  expect news.count(item => item is :filled(_)) >= 20
  expect news.count(item => item is :missed(_, _)) >= 20
  expect news.any(item => item is :missed(customer, _) and customer.is_hand_knitted)
  expect games.any(shop => shop.year() > 1903 and not shop.order_book.has(:bond_street))
}

test "the rules hold all through a game that uses the mill" (seed: u32) {
  _ = play_game_with_orders(seed, uses_mill: true)
}

test "in games that use the mill, it helps with every order that it can, and some are still missed" {
  games =
    List.filled_by(12, seed => play_game_with_orders(u32(1023 + 1024 * seed), uses_mill: true))
  helped = games.flat_map(shop => shop.order_book.orders.filter(order => order.from_mill > 0))
  expect Customer.all.filter(customer => helped.any(order => order.customer == customer))
    == [:school, :cyclists, :railway, :colliery, :army, :store]
  expect helped.count(order => order.from_mill % 5 != 0) >= 5
  expect helped.count(order => order.forfeited > 0) >= 5
}

// A workshop that has just accepted a hand-knitted order, and has nearly forgotten one step.
fn losing_a_step(step: Step, ticks_on: u8) -> Workshop {
  var shop = eager.play_until(1922)
  shop.accept(:tailor)
  run_until(edit shop, shop.now + ticks_on)
  post_away_from(edit shop, step)
  with_rusty(shop, step, 2)
}

test "the rules hold when a step is lost partway through a hand-knitted order" (
  step: Step,
  ticks_on: u8,
  moves: List<Move>,
) {
  var shop = losing_a_step(step, ticks_on)
  for move in moves { make(edit shop, move) }
  check_until(edit shop, calendar.start_of(1926))
  check_it_can_be_left(shop)
}

test "losing the leg or the toe there unravels hand-knitted socks" {
  var shop = losing_a_step(each(Step.leg, :toe), 200)
  check_until(edit shop, calendar.start_of(1926))
  expect shop.floor.socks_unraveled > 0
}
