import random

import ./floor { chairs }
import ./names { agnes, betty, edith, hannah, jonas, martha, nan, tom }
import ./players { Player, run_until }
import ./workshop { Outcome }

const last_heel_turner = Person { chair: hannah, generation: 0 }

expect advise(Workshop()) == :welcome
expect advise(Player {}.play_until(1881)) == :try_a_machine
expect advise(Player { best_mark: 1 }.play_until(1890)) == :bottleneck(:heel)

test "a pile of fancy legs isn't blamed on the frame's speed" {
  var shop = Player { best_mark: 1 }.play_until(1884)
  shop.set_mix(4)
  for chair in [jonas, betty, tom, nan] { shop.assign(chair, :foot) }
  for chair in [martha, agnes, hannah] { shop.assign(chair, :heel) }
  run_until(edit shop, calendar.start_of(1887))
  expect advise(shop) == :fancy_legs_pile_up
}

test "during a hand-knitted order, a first machine is suggested only for a pile that it could clear" {
  var shop = Player {}.play_until(1885)
  shop.accept(:hall)
  expect advise(shop) == :all_is_even
  for chair in [martha, jonas] { shop.assign(chair, :foot) }
  run_until(edit shop, shop.now + calendar.ticks_per_season)
  expect advise(shop) == :bottleneck(:toe)
}

test "the warning comes four years before the heel would leave, and an apprentice ends it" {
  expect heel_warning(Player {}.play_until(1891)) is none
  var shop = Player {}.play_until(1892)
  expect advise(shop) == :heel_is_leaving(last_heel_turner)
  shop.assign(edith, :heel)
  expect heel_warning(shop) is none
}

test "an apprentice who'll retire first doesn't end the warning" {
  var shop = Player {}.play_until(1892)
  shop.assign(jonas, :heel)
  expect advise(shop) == :heel_is_leaving(last_heel_turner)
}

test "the advice calls the heel doomed from the very tick that it is" {
  var shop = Player {}.play_until(1894)
  if each(false, true) {
    shop.tick()
    expect advise(shop) == :heel_is_doomed(last_heel_turner)
  }

  is_doomed = advise(shop) is :heel_is_doomed(_)
  shop.assign(edith, :heel)
  run_until(edit shop, calendar.start_of(1896))
  expect shop.crew.knows(:heel) == not is_doomed
}

// A workshop whose player taught someone the heel, pressed some skills and walked away.
fn abandoned(seed: u32) -> Workshop {
  var rng = random.new(seed)
  player = Player { heel_turners: 1 + rng.below(2), best_mark: rng.below(2), mix: 2 }
  var shop = player.play_until(1882 + rng.below(36))
  _ = shop.assign(rng.below(8), :heel) catch _ { none }
  run_until(edit shop, shop.now + rng.below(13) * calendar.ticks_per_season)
  for knitter in copy shop.crew.knitters {
    if rng.below(if knitter.knows(:heel) { 2 } else { 8 }) > 0 { continue }
    shop.assign(knitter.person.chair, Step.all[rng.below(5)]) catch _ { continue }
  }

  shop
}

// Tries putting everyone who knows the heel to it, with each of the others as an apprentice.
fn can_keep_heel_until(shop: Workshop, tick: Int) -> Bool {
  chairs.any(pupil => {
    var rescued = copy shop
    for chair in chairs { rescued.set_free(chair) }
    for turner in shop.crew.who_knows(:heel) { rescued.assign(turner.person.chair, :heel) }
    rescued.assign(pupil, :heel)
    run_until(edit rescued, tick)
    rescued.crew.knows(:heel)
  })
}

test "however the heel is lost, the advice named a trouble while it could still be saved" (
  seed: u32,
) {
  var shop = abandoned(seed), last_chance: Workshop? = none
  while shop.outcome() is none {
    if advise(shop) is not :heel_is_doomed(_) { last_chance = shop }
    run_until(edit shop, shop.now + calendar.ticks_per_season)
  }

  if shop.outcome() == Outcome.lost(:heel) and last_chance is some(earlier) {
    warning = advise(earlier)
    expect warning.is_trouble()
    expect warning == heel_warning(earlier) or warning == :nobody_is_on(:heel)
    expect can_keep_heel_until(earlier, shop.now)
  }
}

test "a step that everyone has been posted away from is pointed out" {
  var shop = Workshop()
  for chair in [martha, agnes, hannah] { shop.assign(chair, :leg) }
  expect advise(shop) == :nobody_is_on(:heel)
}

test "debt and a skill that's dying out are pointed out before it's too late" {
  expect every_advice(Player { heel_turners: 2, mix: 0 }).has(:deep_in_debt)
  expect every_advice(Player { heel_turners: 5, best_mark: 2 }).has(:nearly_forgotten(:cuff))
}

fn every_advice(player: Player) -> List<Advice> {
  var shop = Workshop(), given = List<Advice>()
  while shop.outcome() is none {
    player.play_season(edit shop)
    if shop.outcome() is none { given.push(advise(shop)) }
  }

  given
}
