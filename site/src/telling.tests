import random

import ./rules/advice { advise }
import ./rules/customers { Customer }
import ./rules/names { betty, nan, polly }
import ./rules/players { Player, post_away_from, run_until }
import ./rules/sock { Step }

// The workshop has to allow each thing that the words recommend for a step.
fn check_remedies(words: Str, step: Step, shop: Workshop) {
  if words.contains("faster machine") {
    expect shop.machines.next_for(step) is some(model) and model.first_sold <= shop.year()
  }

  if words.contains("faster machine") or words.contains("only a machine") {
    expect shop.floor.pile(step).all(sock => not sock.design.is_hand_knitted)
  }

  if words.contains("more hands") or words.contains("Post someone") { expect shop.crew.knows(step) }
  if words.contains("Teach more") { expect 0 < shop.crew.who_knows(step).size < 8 }
  if words.contains("Only practice") { expect shop.crew.knitters.all(hand => hand.takes_on(step)) }
}

test "whatever the advice recommends for a step can be done" (seed: u32) {
  var rng = random.new(seed)
  player = Player { heel_turners: 3 + rng.below(6), best_mark: rng.below(4), mix: rng.below(2) }
  var shop = player.play_until(1880 + rng.below(46))
  check_advice_while_meddling(edit shop, edit rng)
}

test "the advice can be followed with orders open, and suggests no machine for hand-knitting" (
  seed: u32,
) {
  var rng = random.new(seed)
  customer = [Customer.hall, :cyclists, :bond_street, :store, :tailor][rng.below(5)]
  player = Player { heel_turners: 3 + rng.below(2), best_mark: rng.below(3), mix: 2 }
  var shop = player.play_until(customer.offered)
  shop.accept(customer)
  check_advice_while_meddling(edit shop, edit rng)
}

fn check_advice_while_meddling(edit shop: Workshop, edit rng: random.Rng) {
  shop.set_mix(rng.below(5))
  for _ in 0..24 {
    _ = shop.assign(rng.below(8), Step.all[rng.below(5)]) catch _ { none }
    run_until(edit shop, shop.now + calendar.ticks_per_season)
    advice = advise(shop)
    step = match advice {
      :bottleneck(at) | :nearly_forgotten(at) | :nobody_is_on(at) | :hand_knitting_piles_up(at) =>
        at
      :fancy_legs_pile_up => Step.leg
      else => continue
    }

    check_remedies(counsel(advice, shop).1, step, shop)
  }
}

// The treadle frame is on sale, and would be suggested for any other pile of legs.
test "a pile with hand-knitted socks in it is said to need hands" {
  var shop = Player {}.play_until(1885)
  shop.accept(:hall)
  run_until(edit shop, calendar.start_of(1885) + 200)
  expect advise(shop) == :all_is_even
  post_away_from(edit shop, :leg)
  shop.assign(polly, :leg)
  shop.assign(betty, :cuff)
  shop.assign(nan, :toe)
  run_until(edit shop, calendar.start_of(1886) + 200)
  expect counsel(advise(shop), shop)
    == (
      "The leg is holding everything up.",
      "Hand-knitted socks are waiting there, and they need more hands.",
    )
}

test "fewer fancy socks aren't advised while an order calls for them" {
  var shop = Player { heel_turners: 4, best_mark: 1, mix: 0 }.play_until(1893)
  shop.accept(:cyclists)
  post_away_from(edit shop, :leg)
  shop.assign(polly, :leg)
  run_until(edit shop, calendar.start_of(1894))
  expect counsel(advise(shop), shop).1 == "An order needs them, so put more hands to legs."
}
