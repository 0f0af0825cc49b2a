import random

import ./rules/advice { advise }
import ./rules/players { Player, run_until }
import ./rules/sock { Step }

// The workshop has to allow each thing that the words recommend for a step.
fn check_remedies(words: Str, step: Step, shop: Workshop) {
  if words.contains("faster machine") {
    expect shop.machines.next_for(step) is some(model) and model.first_sold <= shop.year()
  }

  if words.contains("more hands") or words.contains("Post someone") { expect shop.crew.knows(step) }
  if words.contains("Teach more") { expect 0 < shop.crew.who_knows(step).size < 8 }
  if words.contains("Only practice") { expect shop.crew.knitters.all(hand => hand.takes_on(step)) }
}

test "whatever the advice recommends for a step can be done" (seed: u32) {
  var rng = random.new(seed)
  player = Player { heel_turners: 3 + rng.below(6), best_mark: rng.below(4), mix: rng.below(2) }
  var shop = player.play_until(1880 + rng.below(46))
  shop.set_mix(rng.below(5))
  for _ in 0..24 {
    _ = shop.assign(rng.below(8), Step.all[rng.below(5)]) catch _ { none }
    run_until(edit shop, shop.now + calendar.ticks_per_season)
    advice = advise(shop)
    step = match advice {
      :bottleneck(at) | :nearly_forgotten(at) | :nobody_is_on(at) => at
      :fancy_legs_pile_up => Step.leg
      else => continue
    }

    check_remedies(counsel(advice, shop).1, step, shop)
  }
}
